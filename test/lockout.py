#!/usr/bin/env python3
# An upgrade or an undo keeps the file's owner, group, mode and ACL, or else it changes nothing.
import errno
import itertools
import os
import shutil
import struct
import subprocess
import sys
from pathlib import Path

PROGRAM = os.environ["PROGRAM"]
ACCESS_ACL = "system.posix_acl_access"
DEFAULT_ACL = "system.posix_acl_default"
APP = Path("etc/service.conf")
DRAFT = Path("etc/.service.conf.upconf-draft")
UPGRADE = ["upgrade", APP, "v2"]
UNDO = ["undo", APP]

# The kernel's form of user::rw-, user:1234:r--, group::---, mask::r--, other::---.
NO_ID = 0xFFFFFFFF
ENTRIES = [(1, 6, NO_ID), (2, 4, 1234), (4, 0, NO_ID), (16, 4, NO_ID), (32, 0, NO_ID)]
ACL = struct.pack("<I", 2) + b"".join(struct.pack("<HHI", *entry) for entry in ENTRIES)


def skip(reason):
    Path(os.environ["SKIP_FILE"]).write_text(reason)
    sys.exit(0)


def without(capability):
    return ["setpriv", f"--bounding-set=-{capability}"]


def failing(injection):
    """Makes a system call fail, where it's about the file or its draft."""
    paths = [f"-P{path.absolute()}" for path in [APP, DRAFT]]
    return ["strace", "-f", "-otrace", *paths, f"-einject={injection}"]


def access():
    stat = APP.stat()
    acl = os.getxattr(APP, ACCESS_ACL) if ACCESS_ACL in os.listxattr(APP) else None
    return stat.st_uid, stat.st_gid, oct(stat.st_mode), acl


def files():
    return {path: path.read_bytes() for path in APP.parent.rglob("*") if path.is_file()}


def set_acl(path, name):
    try:
        os.setxattr(path, name, ACL)
    except OSError as error:
        if error.errno != errno.ENOTSUP:
            raise
        skip("this disk has no ACLs")


def attempt(command, wrapper, owner=(0, 0), mode=0o640, has_acl=False, folder_has_acl=False):
    """Runs the command on a fresh file, checks the rule above, and returns the exit code."""
    shutil.rmtree("etc", ignore_errors=True)
    os.mkdir("etc")
    shutil.copy("v1", APP)
    subprocess.run([PROGRAM, "init", APP, "v1"], check=True)
    if command == UNDO:
        subprocess.run([PROGRAM, *UPGRADE], check=True, capture_output=True)

    os.chown(APP, *owner)
    if has_acl:
        set_acl(APP, ACCESS_ACL)
    if folder_has_acl:
        set_acl(APP.parent, DEFAULT_ACL)  # A new file inherits this, and so gains a reader.
    APP.chmod(mode)

    access_before, files_before = access(), files()
    result = subprocess.run([*wrapper, PROGRAM, *command], capture_output=True, text=True)
    where = (result, access_before, access())
    assert access() == access_before, where
    if result.returncode == 0:
        assert APP.read_text() == Path("v1" if command == UNDO else "v2").read_text(), where
    else:
        assert (result.returncode, result.stdout) == (2, ""), where
        assert str(APP) in result.stderr and files() == files_before, where
    return result.returncode


if os.getuid() != 0:
    skip("only root can give a file away")

for tool in ["setpriv --bounding-set=-chown true", "strace -o /dev/null true"]:
    if subprocess.run(tool, shell=True, capture_output=True).returncode != 0:
        skip(f"`{tool}` can't run here")

Path("v1").write_text("a = 1\n")
Path("v2").write_text("a = 2\n")

for command in [UPGRADE, UNDO]:
    assert attempt(command, without("chown"), owner=(0, 1234)) == 2
    assert attempt(command, failing("fsetxattr:error=ENOSPC"), has_acl=True) == 2
    for mode in [0o2664, 0o4755, 0o1644]:
        assert attempt(command, [], mode=mode) == 0

# Whichever right the run lacks. With all of them, it has to go through.
owners = [(0, 0), (0, 1234), (1234, 0), (1234, 2345)]
for command, *file in itertools.product([UPGRADE, UNDO], owners, [0o644, 0o7755], [False, True]):
    assert attempt(command, [], *file) == 0
    for capability in ["chown", "fowner", "fsetid"]:
        attempt(command, without(capability), *file)

# Whichever call about permissions fails, once or from then on.
calls = ["fchown", "fchmod", "fgetxattr", "flistxattr", "fsetxattr", "fremovexattr"]
acls = [(False, False), (True, False), (False, True)]
for command, call, acl, repeat in itertools.product([UPGRADE, UNDO], calls, acls, ["", "+"]):
    for count in itertools.count(1):
        wrapper = failing(f"{call}:error=EIO:when={count}{repeat}")
        code = attempt(command, wrapper, (1234, 2345), 0o6750, *acl)
        if "INJECTED" not in Path("trace").read_text():
            assert code == 0
            break
