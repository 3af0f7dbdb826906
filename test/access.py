#!/usr/bin/env python3
"""Saves into real folders that have access control lists, which the simulated disk doesn't obey."""
import errno
import os
import shutil
import struct
import subprocess
import sys
from pathlib import Path

EXAMPLES = Path(__file__).parent / "../examples"
FOLDER = Path("above/pages")

# A folder's own list, and the one that it passes on to what's made in it.
OWN, PASSED_ON = "system.posix_acl_access", "system.posix_acl_default"
OWNER, USER, OWN_GROUP, GROUP, MASK, OTHERS = 1, 2, 4, 8, 16, 32
ATTORNEY = 1234


def access_list(named, group=0, others=0):
    """`named` is a user's or a group's entry, which is its kind, its rights and its id."""
    entries = [(OWNER, 7, -1), named, (OWN_GROUP, group, -1), (MASK, 5, -1), (OTHERS, others, -1)]
    return struct.pack("<I", 2) + b"".join(struct.pack("<HHi", *entry) for entry in sorted(entries))


def save(draft):
    deal, table = EXAMPLES / draft, EXAMPLES / "english.table"
    command = [os.environ["PROGRAM"], deal, "-b", table, "-o", FOLDER]
    return subprocess.run(command, capture_output=True, encoding="utf-8", umask=0o022)


def start(mode):
    shutil.rmtree(FOLDER.parent, ignore_errors=True)
    FOLDER.parent.mkdir()
    assert save("mill-1.deal").returncode == 0
    FOLDER.chmod(mode)


def lists(path):
    return {name: os.getxattr(path, name) for name in os.listxattr(path) if name in (OWN, PASSED_ON)}


def state():
    pages = {page.name: page.read_bytes() for page in FOLDER.iterdir()}
    return FOLDER.stat().st_mode, lists(FOLDER), pages, os.listdir(FOLDER.parent)


start(0o700)
try:
    os.setxattr(FOLDER, OWN, access_list((USER, 5, ATTORNEY)))
except OSError as error:
    assert error.errno == errno.EOPNOTSUPP
    Path(os.environ["SKIP_FILE"]).write_text("this disk has no access control lists")
    sys.exit()

before = state()
run = save("mill-2.deal")
assert lists(FOLDER) == before[1], "the folder lost its list"
assert run.returncode == 3 and "access control list" in run.stderr and state() == before
