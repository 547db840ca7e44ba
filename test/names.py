#!/usr/bin/env python3
# A file that init accepts can be upgraded and undone. For any other name, init makes nothing.
import itertools
import os
import shutil
import subprocess
from pathlib import Path


def run(*arguments):
    return subprocess.run([os.environ["PROGRAM"], *arguments], capture_output=True).returncode


Path("v1").write_text("a = 1\n")
Path("v2").write_text("a = 2\n")

# The limit is in bytes, whether or not they're UTF-8, and is on the file that a link leads to.
letters = [b"n", "é".encode(), b"\xe9"]
for size, letter, is_linked in itertools.product(range(235, 256), letters, [False, True]):
    name = (letter * 100).ljust(size, b"n")
    shutil.rmtree("etc", ignore_errors=True)
    os.mkdir("etc")
    shutil.copy("v1", b"etc/" + name)
    os.symlink(name, "etc/link")
    file = b"etc/link" if is_linked else b"etc/" + name

    where = (size, letter, is_linked)
    if size <= 237:
        codes = [run("init", file, "v1"), run("upgrade", file, "v2"), run("undo", file)]
        assert codes == [0, 0, 0], (where, codes)
    else:
        assert run("init", file, "v1") == 2, where
        assert set(os.listdir(b"etc")) == {name, b"link"}, where
