#!/usr/bin/env python3
"""Times the built program on rules that have a line for each file."""
import os

from checks import check, check_each, run_checks
from program import RULES, SharedTree, expect_save, make_tree


def paths_for(teams):
    """Returns a thousand for each team."""
    return [
        f"services/team{team:03}/component{component:02}/file{number}.py"
        for team in range(teams)
        for component in range(100)
        for number in range(10)
    ]


def rules_for(patterns, owner="@team"):
    return "".join(f"{pattern} {owner}\n" for pattern in patterns) + "OWNERS @all\n"


def cpu_time():
    return os.times().children_user + os.times().children_system


def least_cpu_time(paths):
    """Returns the best of three times for saving a change to one owner."""
    saved = rules_for(paths)
    make_tree(paths, saved)
    times = []
    for _ in range(3):
        RULES.write_text(saved)
        before = cpu_time()
        outcome = expect_save(saved.replace("@team", "@new", 1), seconds=20)
        times.append(cpu_time() - before)
        assert len(outcome.stdout.splitlines()) == 1
    return min(times)


PATHS = paths_for(teams=50)
SAVED = rules_for(PATHS)
TREE = SharedTree(PATHS, SAVED)
RESPELLED = ["/" + path.replace(".", "\\.") for path in reversed(PATHS)]

# Each edit, and the files that it gives to @new.
EDITS = {
    "one owner changes": (SAVED.replace("@team", "@new", 1), PATHS[:1]),
    "the lines are respelled and reversed": (rules_for(RESPELLED, "@new"), PATHS),
    "later lines override them": (SAVED + rules_for(PATHS, "@new"), PATHS),
    "they override earlier lines": (rules_for(PATHS, "@new") + SAVED, []),
    "no line matches": ("** @new\n" + rules_for(f"old/{path}" for path in PATHS), PATHS),
    "a wildcard overrides them": ("** @all\n" + SAVED + "**/*.py @new\n", PATHS),
    "one line is repeated": (SAVED + rules_for(PATHS[:1] * len(PATHS), "@new"), PATHS[:1]),
}


@check_each([(name,) for name in EDITS])
def an_edit_of_50_000_lines_is_saved_in_ten_seconds(name):
    TREE.use()
    edit, moved = EDITS[name]
    listed = expect_save(edit, seconds=10).stdout.splitlines()
    assert listed == [f"{path}: @team -> @new" for path in moved]


@check
def twice_the_files_and_lines_take_about_twice_as_long():
    """Were each file tried against each line, it would be four times."""
    once = least_cpu_time(PATHS)
    twice = least_cpu_time(paths_for(teams=100))
    assert twice < 3.2 * once, (once, twice)


run_checks()
