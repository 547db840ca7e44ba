#!/usr/bin/env python3
# An upgrade or an undo keeps the file's owner, group, mode and ACL, or else it changes nothing.
# This takes rights away from the run, and makes its calls about permissions fail.
import itertools
import os
from pathlib import Path

from helpers import ACCESS_ACL, APP, DEFAULT_ACL, DRAFT, UNDO, UPGRADE
from helpers import access, acl_for_reader, can_run, init, run, set_attribute, skip, start_with


def without(capability):
    return ["setpriv", f"--bounding-set=-{capability}"]


def failing(injection):
    """Makes a system call fail, where it's about the file or its draft."""
    paths = [f"-P{path.absolute()}" for path in [APP, DRAFT]]
    return ["strace", "-f", "-otrace", *paths, f"-einject={injection}"]


def files():
    return {path: path.read_bytes() for path in APP.parent.rglob("*") if path.is_file()}


def attempt(command, wrapper, owner=(0, 0), mode=0o640, has_acl=False, folder_has_acl=False):
    """Runs the command on a fresh file, checks the rule above, and returns the exit code."""
    start_with(Path("v1").read_text())
    init()
    if command == UNDO:
        run(UPGRADE).check_returncode()

    os.chown(APP, *owner)
    if has_acl:
        set_attribute(APP, ACCESS_ACL, acl_for_reader(1234))
    if folder_has_acl:
        # A new file inherits this, and so gains a reader.
        set_attribute(APP.parent, DEFAULT_ACL, acl_for_reader(1234))
    APP.chmod(mode)

    access_before, files_before = access(APP), files()
    result = run(command, wrapper)
    where = (result, access_before, access(APP))
    assert access(APP) == access_before, where
    if result.returncode == 0:
        assert APP.read_text() == Path("v1" if command == UNDO else "v2").read_text(), where
    else:
        assert (result.returncode, result.stdout) == (2, ""), where
        assert str(APP) in result.stderr and files() == files_before, where
    return result.returncode


if os.getuid() != 0:
    skip("only root can give a file away")

for tool in ["setpriv --bounding-set=-chown true", "strace -o /dev/null true"]:
    if not can_run(tool):
        skip(f"`{tool}` can't run here")

Path("v1").write_text("a = 1\n")
Path("v2").write_text("a = 2\n")

for command in [UPGRADE, UNDO]:
    assert attempt(command, without("chown"), owner=(0, 1234)) == 2
    assert attempt(command, failing("fsetxattr:error=ENOSPC"), has_acl=True) == 2
    for mode in [0o2664, 0o4755, 0o1644]:
        assert attempt(command, [], mode=mode) == 0

# Whichever right the run lacks. With all of them, it has to go through.
owners = [(0, 0), (0, 1234), (1234, 0), (1234, 2345)]
for command, *file in itertools.product([UPGRADE, UNDO], owners, [0o644, 0o7755], [False, True]):
    assert attempt(command, [], *file) == 0
    for capability in ["chown", "fowner", "fsetid"]:
        attempt(command, without(capability), *file)

# Whichever call about permissions fails, once or from then on.
calls = ["fchown", "fchmod", "fgetxattr", "flistxattr", "fsetxattr", "fremovexattr"]
acls = [(False, False), (True, False), (False, True)]
for command, call, acl, repeat in itertools.product([UPGRADE, UNDO], calls, acls, ["", "+"]):
    for count in itertools.count(1):
        wrapper = failing(f"{call}:error=EIO:when={count}{repeat}")
        code = attempt(command, wrapper, (1234, 2345), 0o6750, *acl)
        if "INJECTED" not in Path("trace").read_text():
            assert code == 0
            break
