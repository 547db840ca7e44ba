#!/usr/bin/env python3
# An upgrade mustn't change who can read the file, or show its contents to anyone else on the way.
import errno
import itertools
import os
import shutil
import struct
import subprocess
import sys
from pathlib import Path

PROGRAM = os.environ["PROGRAM"]
ACCESS_ACL = "system.posix_acl_access"
DEFAULT_ACL = "system.posix_acl_default"
APP = Path("etc/app")
DRAFT = Path("etc/.app.upconf-draft")
STATE = Path("etc/.app.upconf")


def skip(reason):
    Path(os.environ["SKIP_FILE"]).write_text(reason)
    sys.exit(0)


def acl_for_reader(user):
    """The kernel's form of user::rw-, user:USER:r--, group::---, mask::r--, other::---."""
    no_id = 0xFFFFFFFF
    entries = [(1, 6, no_id), (2, 4, user), (4, 0, no_id), (16, 4, no_id), (32, 0, no_id)]
    return struct.pack("<I", 2) + b"".join(struct.pack("<HHI", *entry) for entry in entries)


def access(path):
    stat = path.stat()
    attributes = {name: os.getxattr(path, name) for name in os.listxattr(path)}
    return stat.st_mode, stat.st_uid, stat.st_gid, attributes


def is_private(path):
    # With an ACL, the group's bits are its mask, so this covers the users that it names.
    return path.stat().st_mode & 0o077 == 0


def start_with(mode, attributes, folder_attributes):
    shutil.rmtree("etc", ignore_errors=True)
    os.mkdir("etc")
    APP.write_text("password = secret\nworkers = 2\n")
    APP.chmod(mode)
    for path, wanted in [(APP, attributes), (APP.parent, folder_attributes)]:
        for name, value in wanted.items():
            try:
                os.setxattr(path, name, value)
            except OSError as error:
                if error.errno != errno.ENOTSUP:
                    raise
                skip(f"this disk has no {name}")

    subprocess.run([PROGRAM, "init", APP, "v1"], check=True)
    return access(APP)


def upgrade(*wrapper):
    return subprocess.run([*wrapper, PROGRAM, "upgrade", APP, "v2"], capture_output=True).returncode


os.umask(0)
Path("v1").write_text("password =\nworkers = 2\n")
Path("v2").write_text("password =\nworkers = 4\n")

# A new file in the folder would inherit its default ACL, and so gain a reader.
cases = [
    (0o600, {}, {}),
    (0o600, {ACCESS_ACL: acl_for_reader(1234), "user.origin": b"by hand"}, {}),
    (0o640, {}, {DEFAULT_ACL: acl_for_reader(4321)}),
    (0o600, {ACCESS_ACL: acl_for_reader(1234)}, {DEFAULT_ACL: acl_for_reader(4321)}),
]

for case in cases:
    before = start_with(*case)
    assert upgrade() == 0, case
    assert APP.read_text() == "password = secret\nworkers = 4\n", case
    assert access(APP) == before, (case, access(APP))

    subprocess.run([PROGRAM, "undo", APP], check=True, capture_output=True)
    assert APP.read_text() == "password = secret\nworkers = 2\n", case
    assert access(APP) == before, (case, access(APP))

if subprocess.run("strace -o /dev/null true", shell=True, capture_output=True).returncode != 0:
    skip("strace can't run here, so drafts weren't checked")

# A kill shows the draft as it was at that call. Even an empty one counts, since whoever opened it
# then could read it later.
calls = ["fchown", "fchmod", "fsetxattr", "fremovexattr", "pwrite64", "fsync"]
for case in cases:
    draft_sizes = set()
    for call in calls:
        for count in itertools.count(1):
            before = start_with(*case)
            code = upgrade("strace", "-f", "-o/dev/null", f"-einject={call}:signal=KILL:when={count}")
            if code == 0:
                break

            where = (case, call, count)
            assert code == -9, (where, code)
            assert access(APP) == before, where
            assert is_private(STATE), where
            assert set(APP.parent.iterdir()) <= {APP, DRAFT, STATE}, where
            if DRAFT.exists():
                draft_sizes.add(DRAFT.stat().st_size)
                assert is_private(DRAFT) or access(DRAFT) == before, (where, access(DRAFT))

    assert 0 in draft_sizes and len(draft_sizes) > 1, (case, draft_sizes)
