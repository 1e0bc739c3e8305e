#!/usr/bin/env python3
"""Updates tables of many owners, groups and modes, since the simulated disk enforces few of those.

Only root can set such files up. The program then runs with none of root's privileges.
"""
import itertools
import os
import resource
import shutil
import struct
import subprocess
import sys

UNPRIVILEGED = ["setpriv", "--bounding-set=-all", "--inh-caps=-all"]
ME, OTHER = 0, 1001
TABLE, NOTICE = "signs/2999-03-01-walkers.txt", "signs/.2999-03-01-walkers.notice"


def can_be_refused():
    open("probe", "w").close()
    try:
        os.chown("probe", OTHER, OTHER)
        subprocess.run(UNPRIVILEGED + ["true"], check=True)
    except (OSError, subprocess.CalledProcessError):
        return False
    return subprocess.run(UNPRIVILEGED + ["touch", "probe"], capture_output=True).returncode != 0


def update(last_hour, is_full=False, lines=""):
    """Runs a forecast in which the tide is low from 10:00 to that hour."""
    text = f"walkers minutes 60 limit 2\nvehicles minutes 600 limit 2\n{lines}"
    text += "".join(f"tide 2999-03-01T{hour}:00Z 1\n" for hour in range(10, last_hour + 1))
    return subprocess.run(
        UNPRIVILEGED + [os.environ["PROGRAM"], "-", "signs"],
        input=text + "end\n",
        text=True,
        capture_output=True,
        preexec_fn=lambda: is_full and resource.setrlimit(resource.RLIMIT_FSIZE, (0, 0)),
    )


def put_up(table, notice):
    """Puts up a table, and gives it and its notice an owner, a group and a mode."""
    shutil.rmtree("signs", ignore_errors=True)
    os.mkdir("signs")
    assert update(13).returncode == 0
    for path, (owner, group, mode) in ((TABLE, table), (NOTICE, notice)):
        os.chown(path, owner, group)
        os.chmod(path, mode)


def shown():
    return open(TABLE).read() if os.path.exists(TABLE) else ""


def access(path):
    """The mode, and the group if that gives anyone other rights than the rest have."""
    found = os.stat(path)
    mode = found.st_mode & 0o777
    return mode, found.st_gid if mode >> 3 & 7 != mode & 7 else None


if os.geteuid() != ME or os.getegid() != ME or not can_be_refused():
    with open(os.environ["SKIP_FILE"], "w") as reason:
        reason.write("it needs root, and setpriv")
    sys.exit()

os.umask(0o022)
MODES = (0o644, 0o444, 0o666, 0o664, 0o640, 0o440, 0o600, 0o400)
for table in itertools.product((ME, OTHER), (ME, OTHER), MODES):
    owner, group, mode = table
    is_readable = owner == ME or mode & (0o040 if group == ME else 0o004)

    # The window stays as it is, grows or shrinks, and then grows.
    for first in (13, 14, 12):
        put_up(table, table)
        before = access(TABLE)
        if before[1] == OTHER:
            update(first)
            result = update(15)
            assert result.returncode == 1 and "access is denied" in result.stdout, (table, result)
            assert not shown() or access(TABLE) == before, table
            continue

        for last_hour in (first, 15):
            result = update(last_hour)
            assert (result.returncode, result.stderr) == (0, ""), (table, result)
            assert f"10:00 to {last_hour - 2}:59" in shown(), table

            # A table that couldn't be read was removed, so the next one starts afresh.
            assert access(TABLE) == access(NOTICE) == (before if is_readable else (0o644, None)), table

# A notice gets its table's permissions, whoever owns it.
for table, mode in itertools.product([(OTHER, OTHER, 0o444), (OTHER, ME, 0o640)], (0o644, 0o600)):
    put_up(table, (OTHER, OTHER, mode))
    before = access(TABLE)
    result = update(13)
    assert result.returncode == 0 and access(TABLE) == access(NOTICE) == before, (table, result)

# An ACL carries over too, if the group can. This one is read-only, and lets user 1002 read.
ENTRIES = [(1, 4, -1), (2, 4, 1002), (4, 4, -1), (16, 4, -1), (32, 4, -1)]
ACL = ("system.posix_acl_access", b"\2\0\0\0" + b"".join(struct.pack("<HHi", *e) for e in ENTRIES))
for group, last_hour in itertools.product((ME, OTHER), (12, 14)):
    put_up((OTHER, group, 0o444), (OTHER, group, 0o444))
    try:
        for path in (TABLE, NOTICE):
            os.setxattr(path, *ACL)
    except OSError:
        break  # This file system has no ACLs.
    result = update(last_hour)
    assert result.returncode == (0 if group == ME else 1), result
    for path in (TABLE, NOTICE) if group == ME else (TABLE,):
        assert (os.getxattr(path, ACL[0]), os.stat(path).st_gid) == (ACL[1], group), result

# Another user's closure is dated by a copy, which needs room. That holds out of turn too.
put_up((OTHER, OTHER, 0o444), (OTHER, OTHER, 0o444))
table_time, ahead = os.stat(TABLE).st_mtime_ns, "issued 9000-01-01T00:00Z\n"
result = update(12, is_full=True, lines=ahead)
assert result.returncode == 5 and "undated   2999-03-01-walkers.txt" in result.stdout, result
assert "CLOSED" in shown()
result = update(12, lines=ahead)
assert result.returncode == 5 and "undated" not in result.stdout, result
assert "CLOSED" in shown() and os.stat(TABLE).st_mtime_ns > table_time and access(TABLE)[0] == 0o444

# Another user's files that are already right need no room.
put_up((OTHER, OTHER, 0o444), (OTHER, OTHER, 0o444))
assert update(13, is_full=True).returncode == 0

# Nor does it matter who made the folder for the time of issue, if anyone may add to it.
os.mkdir("signs/.issued")
os.chown("signs/.issued", OTHER, ME)
os.chmod("signs/.issued", 0o777)
result = update(13, lines="issued 2000-01-01T00:00Z\n")
assert result.returncode == 0, result
