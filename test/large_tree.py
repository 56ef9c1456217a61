#!/usr/bin/env python3
"""Runs the built program, $PROGRAM, on 50,000 files and 2,000 rules, and checks what it prints."""
import os
import pty
import subprocess
from pathlib import Path

TEAMS, FILES_PER_TEAM = 2000, 25

rules = ["** @all"]
rules += [f"services/team{team}/** @team{team}" for team in range(TEAMS)]
rules += [f"**/vendor{number}/** @legal" for number in range(100)]
original = "\n".join(rules) + "\n"

owners = {"OWNERS": "@all"}
for team in range(TEAMS):
    folder = f"services/team{team}/internal/handlers"
    Path("repo", folder).mkdir(parents=True)
    for number in range(FILES_PER_TEAM):
        path = f"{folder}/request_{number}.go"
        Path("repo", path).touch()
        owners[path] = f"@team{team}"


def run(added, keys, stdout=subprocess.PIPE, pager="", options=(), editor="cp edited"):
    """Adds a rule to the original ones, and answers the question with these keys."""
    Path("repo/OWNERS").write_text(original)
    Path("edited").write_text(original + added)
    return subprocess.run(
        [os.environ["PROGRAM"], *options, "repo/OWNERS", "repo"],
        env={**os.environ, "VISUAL": editor, "PAGER": pager, "TERM": "xterm"},
        input=keys,
        stdout=stdout,
        stderr=subprocess.PIPE,
        start_new_session=True,
        text=True,
        timeout=120,
    )


def expect_save(outcome, added):
    assert outcome.returncode == 0, outcome.stderr
    assert Path("repo/OWNERS").read_text() == original + added


def changes(paths, owner):
    return [f"{path}: {owners[path]} -> {owner}" for path in sorted(paths)]


# Some of the files change owners.
outcome = run("**/*0.go @go\n", "s\n")
expect_save(outcome, "**/*0.go @go\n")
assert outcome.stdout.splitlines() == changes([p for p in owners if p.endswith("0.go")], "@go")

# Every file does, and the whole list is printed, or reaches the pager.
outcome = run("** @new\n", "s\n")
expect_save(outcome, "** @new\n")
assert outcome.stdout.splitlines() == changes(owners, "@new")

# The teams' rules are overridden then. Those for vendors were already unused, and are excused.
last_line = len(rules) + 1
overridden = [("**", "OWNERS")] + [
    (f"services/team{team}/**", f"services/team{team}/internal/handlers/request_0.go")
    for team in range(9)
]
assert outcome.stderr.splitlines()[:-2] == [
    "50,001 files would change owners.",
    f'  added line {last_line} "**": 50,001 files, '
    "lost by @team0 @team1 @team10 and 1,998 more, gained by @new",
    "Warning: 2,001 rules would be unused:",
    *(
        f'  line {line}: "{pattern}" is always overridden, as for {path} by line {last_line}'
        for line, (pattern, path) in enumerate(overridden, 1)
    ),
    "  and 1,991 more",
], outcome.stderr

_, terminal = pty.openpty()
expect_save(run("** @new\n", "s\n", stdout=terminal, pager="cat > paged"), "** @new\n")
assert Path("paged").read_text().splitlines() == changes(owners, "@new")

# The maintainer can quit the pager long before the end, and still save.
expect_save(run("** @new\n", "s\n", stdout=terminal, pager="head -n 1 > paged"), "** @new\n")
assert Path("paged").read_text() == "OWNERS: @all -> @new\n"

# There can be thousands of causes, and thousands of rules that match nothing.
added = "".join(f"services/team{team}/**/*_1.go @go\nteam{team}/** @go\n" for team in range(TEAMS))
outcome = run(added, "s\n")
expect_save(outcome, added)
assert outcome.stderr.splitlines()[:-2] == [
    "2,000 files would change owners.",
    *(
        f'  added line {last_line + 2 * team} "services/team{team}/**/*_1.go": 1 file, '
        f"lost by @team{team}, gained by @go"
        for team in range(10)
    ),
    "  and 1,990 more, for 1,990 files",
    "Warning: 2,000 rules would be unused:",
    *(
        f'  line {last_line + 2 * team + 1}: "team{team}/**" matches no file, '
        f'but "**/team{team}/**" would'
        for team in range(10)
    ),
    "  and 1,990 more",
], outcome.stderr

# One unowned file at the very end of the tree blocks the save.
outcome = run(f"{max(owners)}\n", "s\nd\n")
assert outcome.returncode == 1, outcome.stderr
assert outcome.stdout.splitlines() == changes([max(owners)], "(no owner)")
assert Path("repo/OWNERS").read_text() == original

# So do mistakes, however many there are, and the refusal stays short.
outcome = run("# a comment\n" * 100_000 + "gone @ann TODO\n" * 2000, "s\nd\n")
assert (outcome.returncode, outcome.stdout) == (1, ""), outcome.stderr
numbers = range(len(rules) + 100_001, len(rules) + 100_011)
entries = "".join(f"  line {number}: \"TODO\" isn't an owner's name\n" for number in numbers)
refusal = f"Can't save, because 2,000 lines have mistakes:\n{entries}  and 1,990 more\n"
assert outcome.stderr.count(refusal) == 2, outcome.stderr
assert Path("repo/OWNERS").read_text() == original

# A large edit is kept when the input ends, and can be resumed.
os.environ["TMPDIR"] = os.getcwd()
added = "# a comment\n" * 100_000 + "** @new\n"
kept = run(added, "").stderr.splitlines()[-1].removeprefix("Your edit is kept in ")
outcome = run("", "s\n", options=["--resume", kept], editor="true")
expect_save(outcome, added)
assert outcome.stdout.splitlines() == changes(owners, "@new")
assert Path(kept).read_text() == original + added
