#!/usr/bin/env python3
"""Saves into real folders that have access control lists, which the simulated disk doesn't obey."""
import errno
import itertools
import os
import shutil
import struct
import sys
from pathlib import Path

import program

FOLDER = Path("above/pages")

# A folder's own list, and the one that it passes on to what's made in it.
OWN, PASSED_ON = "system.posix_acl_access", "system.posix_acl_default"
OWNER, USER, OWN_GROUP, GROUP, MASK, OTHERS = 1, 2, 4, 8, 16, 32
ATTORNEY, CLERKS = 1234, 5678


def access_list(named, group=0, others=0):
    """`named` is a user's or a group's entry, which is its kind, its rights and its id."""
    entries = [(OWNER, 7, -1), named, (OWN_GROUP, group, -1), (MASK, 5, -1), (OTHERS, others, -1)]
    return struct.pack("<I", 2) + b"".join(struct.pack("<HHi", *entry) for entry in sorted(entries))


def save(draft):
    return program.run(program.EXAMPLES / draft, out=FOLDER)


def start(mode):
    shutil.rmtree(FOLDER.parent, ignore_errors=True)
    FOLDER.parent.mkdir()
    assert save("mill-1.deal").returncode == 0
    FOLDER.chmod(mode)


def lists(path):
    return {name: os.getxattr(path, name) for name in os.listxattr(path) if name in (OWN, PASSED_ON)}


def state():
    pages = {page.name: page.read_bytes() for page in FOLDER.iterdir()}
    return FOLDER.stat().st_mode, lists(FOLDER), pages, os.listdir(FOLDER.parent)


def rights(user, groups):
    """Returns what someone other than the owner may do with the folder, as Linux works it out."""
    info = FOLDER.stat()
    mask, others = info.st_mode >> 3 & 7, info.st_mode & 7
    entries = [(OWN_GROUP, mask, -1)]
    if mask and OWN in lists(FOLDER):
        entries = list(struct.iter_unpack("<HHi", lists(FOLDER)[OWN][4:]))
    as_user = [bits for kind, bits, who in entries if (kind, who) == (USER, user)]
    in_groups = [
        bits for kind, bits, who in entries
        if kind == OWN_GROUP and info.st_gid in groups or kind == GROUP and who in groups
    ]
    granted = [bits & mask for bits in as_user or in_groups] or [others]
    return {right for right in (4, 2, 1) if any(bits & right for bits in granted)}


def everyones_rights():
    people = itertools.product([ATTORNEY, 4321], [[], [CLERKS], [os.getegid()]])
    return {(user, *groups, right) for user, groups in people for right in rights(user, groups)}


start(0o700)
try:
    os.setxattr(FOLDER, OWN, access_list((USER, 5, ATTORNEY)))
except OSError as error:
    assert error.errno == errno.EOPNOTSUPP
    Path(os.environ["SKIP_FILE"]).write_text("this disk has no access control lists")
    sys.exit()

before = state()
run = save("mill-2.deal")
assert lists(FOLDER) == before[1], "the folder lost its list"
assert run.returncode == 3 and "access control list" in run.stderr and state() == before

# However the rights are set, nobody gains any, and the pages are either saved or left untouched.
LISTS = [
    access_list((USER, 5, ATTORNEY)),
    access_list((GROUP, 5, CLERKS), group=5),
    access_list((USER, 0, ATTORNEY), group=5, others=5),
]
PLACES = [(FOLDER.parent, PASSED_ON), (FOLDER.parent, OWN), (FOLDER, OWN), (FOLDER, PASSED_ON)]
MODES = [0o700, 0o750, 0o770, 0o710, 0o705, 0o755]
for mode, given in itertools.product(MODES, [None, *itertools.product(PLACES, LISTS)]):
    start(mode)
    place = given and given[0]
    if given:
        os.setxattr(*place, given[1])
    case = f"with mode {mode:o}, and a list at {place}"
    before, had = state(), everyones_rights()
    run = save("mill-2.deal")
    assert everyones_rights() <= had, f"the folder was opened to somebody new {case}"

    is_at_risk = before[1] or place == PLACES[0] and mode & 0o070
    if is_at_risk:
        assert run.returncode == 3 and "access control list" in run.stderr, case
        assert state() == before, case
    else:
        assert run.returncode == 0 and state()[2] != before[2], case
        # A list that's passed on limits the new folder's mode, in place of the umask.
        limit = 0o750 if place == PLACES[0] and given[1] != LISTS[2] else 0o755
        assert state()[0] & 0o7777 == before[0] & limit, case

# A folder that isn't there yet takes what the one above passes on.
shutil.rmtree(FOLDER)
os.setxattr(FOLDER.parent, PASSED_ON, LISTS[0])
assert save("mill-1.deal").returncode == 0 and rights(ATTORNEY, []) == {4, 1}
