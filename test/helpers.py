# What the scripts about permissions share. This is no script itself.
import errno
import os
import shutil
import struct
import subprocess
import sys
from pathlib import Path

PROGRAM = os.environ["PROGRAM"]
ACCESS_ACL = "system.posix_acl_access"
DEFAULT_ACL = "system.posix_acl_default"
APP = Path("etc/app")
DRAFT = Path("etc/.app.upconf-draft")
STATE = Path("etc/.app.upconf")
UPGRADE = ["upgrade", APP, "v2"]
UNDO = ["undo", APP]


def skip(reason):
    Path(os.environ["SKIP_FILE"]).write_text(reason)
    sys.exit(0)


def can_run(command):
    return subprocess.run(command, shell=True, capture_output=True).returncode == 0


def run(command, wrapper=()):
    return subprocess.run([*wrapper, PROGRAM, *command], capture_output=True, text=True)


def start_with(text):
    """Makes a fresh folder that has only the file."""
    shutil.rmtree(APP.parent, ignore_errors=True)
    APP.parent.mkdir()
    APP.write_text(text)


def init():
    subprocess.run([PROGRAM, "init", APP, "v1"], check=True)


def acl_for_reader(user):
    """The kernel's form of user::rw-, user:USER:r--, group::---, mask::r--, other::---."""
    no_id = 0xFFFFFFFF
    entries = [(1, 6, no_id), (2, 4, user), (4, 0, no_id), (16, 4, no_id), (32, 0, no_id)]
    return struct.pack("<I", 2) + b"".join(struct.pack("<HHI", *entry) for entry in entries)


def set_attribute(path, name, value):
    try:
        os.setxattr(path, name, value)
    except OSError as error:
        if error.errno != errno.ENOTSUP:
            raise
        skip(f"this disk has no {name}")


def access(path):
    """The owner, the group, the mode and the extended attributes, which include any ACL."""
    stat = path.stat()
    attributes = {name: os.getxattr(path, name) for name in os.listxattr(path)}
    return stat.st_uid, stat.st_gid, oct(stat.st_mode), attributes
