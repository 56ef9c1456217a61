#!/usr/bin/env python3
"""Runs the built program on 50,000 files and 2,000 rules, and checks what it prints."""
import pty
from pathlib import Path

from checks import check, run_checks
from program import RULES, SharedTree, expect_save, run

TEAMS, FILES_PER_TEAM = 2000, 25

SAVED = (
    "** @all\n"
    + "".join(f"services/team{team}/** @team{team}\n" for team in range(TEAMS))
    + "".join(f"**/vendor{number}/** @legal\n" for number in range(100))
)
FIRST_ADDED_LINE = SAVED.count("\n") + 1

SAVED_OWNERS = {"OWNERS": "@all"} | {
    f"services/team{team}/internal/handlers/request_{number}.go": f"@team{team}"
    for team in range(TEAMS)
    for number in range(FILES_PER_TEAM)
}
TREE = SharedTree(SAVED_OWNERS, SAVED)


def changes(paths, owner):
    return [f"{path}: {SAVED_OWNERS[path]} -> {owner}" for path in sorted(paths)]


def paged_by(pager):
    """Gives every file to @new, and returns what the pager put in the file `paged`."""
    _, terminal = pty.openpty()
    expect_save(SAVED + "** @new\n", stdout=terminal, pager=f"{pager} > paged")
    return Path("paged").read_text()


@check
def some_files_change_owners():
    TREE.use()
    listed = expect_save(SAVED + "**/*0.go @go\n").stdout.splitlines()
    assert listed == changes([path for path in SAVED_OWNERS if path.endswith("0.go")], "@go")


@check
def every_file_changes_owners_and_the_whole_list_is_printed():
    TREE.use()
    outcome = expect_save(SAVED + "** @new\n")
    assert outcome.stdout.splitlines() == changes(SAVED_OWNERS, "@new")

    # The teams' rules are overridden then. Those for vendors were already unused, and are excused.
    overridden = [("**", "OWNERS")] + [
        (f"services/team{team}/**", f"services/team{team}/internal/handlers/request_0.go")
        for team in range(9)
    ]
    assert outcome.stderr.splitlines()[:-2] == [
        "50,001 files would change owners.",
        f'  added line {FIRST_ADDED_LINE} "**": 50,001 files, '
        "lost by @team0 @team1 @team10 and 1,998 more, gained by @new",
        "Warning: 2,001 rules would be unused:",
        *(
            f'  line {line}: "{pattern}" is always overridden, '
            f"as for {path} by line {FIRST_ADDED_LINE}"
            for line, (pattern, path) in enumerate(overridden, 1)
        ),
        "  and 1,991 more",
    ], outcome.stderr


@check
def the_whole_list_reaches_the_pager():
    TREE.use()
    assert paged_by("cat").splitlines() == changes(SAVED_OWNERS, "@new")


@check
def the_edit_can_be_saved_after_quitting_the_pager_early():
    TREE.use()
    assert paged_by("head -n 1") == "OWNERS: @all -> @new\n"


@check
def thousands_of_causes_and_of_rules_that_match_nothing_are_counted():
    TREE.use()
    added = (f"services/team{team}/**/*_1.go @go\nteam{team}/** @go\n" for team in range(TEAMS))
    outcome = expect_save(SAVED + "".join(added))
    assert outcome.stderr.splitlines()[:-2] == [
        "2,000 files would change owners.",
        *(
            f'  added line {FIRST_ADDED_LINE + 2 * team} "services/team{team}/**/*_1.go": 1 file, '
            f"lost by @team{team}, gained by @go"
            for team in range(10)
        ),
        "  and 1,990 more, for 1,990 files",
        "Warning: 2,000 rules would be unused:",
        *(
            f'  line {FIRST_ADDED_LINE + 2 * team + 1}: "team{team}/**" matches no file, '
            f'but "**/team{team}/**" would'
            for team in range(10)
        ),
        "  and 1,990 more",
    ], outcome.stderr


@check
def one_unowned_file_at_the_very_end_blocks_the_save():
    TREE.use()
    last_file = max(SAVED_OWNERS)
    outcome = run("s\nd\n", f"{SAVED}{last_file}\n")
    assert outcome.returncode == 1, outcome.stderr
    assert outcome.stdout.splitlines() == changes([last_file], "(no owner)")
    assert RULES.read_text() == SAVED


@check
def thousands_of_mistakes_block_the_save_with_a_short_refusal():
    TREE.use()
    outcome = run("s\nd\n", SAVED + "# a comment\n" * 100_000 + "gone @ann TODO\n" * 2000)
    assert (outcome.returncode, outcome.stdout) == (1, ""), outcome.stderr
    numbers = range(FIRST_ADDED_LINE + 100_000, FIRST_ADDED_LINE + 100_010)
    entries = "".join(f"  line {number}: \"TODO\" isn't an owner's name\n" for number in numbers)
    refusal = f"Can't save, because 2,000 lines have mistakes:\n{entries}  and 1,990 more\n"
    assert outcome.stderr.count(refusal) == 2, outcome.stderr
    assert RULES.read_text() == SAVED


@check
def a_large_edit_is_kept_and_can_be_resumed():
    TREE.use()
    edit = SAVED + "# a comment\n" * 100_000 + "** @new\n"
    kept = run("", edit).stderr.splitlines()[-1].removeprefix("Your edit is kept in ")
    outcome = run("s\n", resume=kept)
    assert outcome.returncode == 0, outcome.stderr
    assert outcome.stdout.splitlines() == changes(SAVED_OWNERS, "@new")
    assert RULES.read_text() == Path(kept).read_text() == edit


run_checks()
