#!/usr/bin/env python3
# An upgrade mustn't change who can read the file, or show its contents to anyone else on the way.
import itertools
import os
from pathlib import Path

from helpers import ACCESS_ACL, APP, DEFAULT_ACL, DRAFT, STATE, UNDO, UPGRADE
from helpers import access, acl_for_reader, can_run, init, run, set_attribute, skip, start_with


def is_private(path):
    # With an ACL, the group's bits are its mask, so this covers the users that it names.
    return path.stat().st_mode & 0o077 == 0


def track_secret(mode, attributes, folder_attributes):
    start_with("password = secret\nworkers = 2\n")
    APP.chmod(mode)
    for path, wanted in [(APP, attributes), (APP.parent, folder_attributes)]:
        for name, value in wanted.items():
            set_attribute(path, name, value)

    init()
    return access(APP)


os.umask(0)
Path("v1").write_text("password =\nworkers = 2\n")
Path("v2").write_text("password =\nworkers = 4\n")

# A new file in the folder would inherit its default ACL, and so gain a reader.
cases = [
    (0o600, {}, {}),
    (0o600, {ACCESS_ACL: acl_for_reader(1234), "user.origin": b"by hand"}, {}),
    (0o640, {}, {DEFAULT_ACL: acl_for_reader(4321)}),
    (0o600, {ACCESS_ACL: acl_for_reader(1234)}, {DEFAULT_ACL: acl_for_reader(4321)}),
]

for case in cases:
    before = track_secret(*case)
    assert run(UPGRADE).returncode == 0, case
    assert APP.read_text() == "password = secret\nworkers = 4\n", case
    assert access(APP) == before, (case, access(APP))

    assert run(UNDO).returncode == 0, case
    assert APP.read_text() == "password = secret\nworkers = 2\n", case
    assert access(APP) == before, (case, access(APP))

if not can_run("strace -o /dev/null true"):
    skip("strace can't run here, so drafts weren't checked")

# A kill shows the draft as it was at that call. Even an empty one counts, since whoever opened it
# then could read it later.
calls = ["fchown", "fchmod", "fsetxattr", "fremovexattr", "pwrite64", "fsync"]
for case in cases:
    draft_sizes = set()
    for call in calls:
        for count in itertools.count(1):
            before = track_secret(*case)
            killer = ["strace", "-f", "-o/dev/null", f"-einject={call}:signal=KILL:when={count}"]
            code = run(UPGRADE, killer).returncode
            if code == 0:
                break

            where = (case, call, count)
            assert code == -9, (where, code)
            assert access(APP) == before, where
            assert is_private(STATE), where
            assert set(APP.parent.iterdir()) <= {APP, DRAFT, STATE}, where
            if DRAFT.exists():
                draft_sizes.add(DRAFT.stat().st_size)
                assert is_private(DRAFT) or access(DRAFT) == before, (where, access(DRAFT))

    assert 0 in draft_sizes and len(draft_sizes) > 1, (case, draft_sizes)
