#!/usr/bin/env python3
"""Times the built program, $PROGRAM, on rules that have a line for each file."""
import os
import subprocess
from pathlib import Path


def make_tree(teams):
    """Returns the paths, of which there are a thousand for each team."""
    paths = []
    for team in range(teams):
        for component in range(100):
            folder = f"services/team{team:03}/component{component:02}"
            Path("repo", folder).mkdir(parents=True, exist_ok=True)
            paths += [f"{folder}/file{number}.py" for number in range(10)]
    for path in paths:
        Path("repo", path).touch()
    return paths


def save(saved, edited, seconds=10):
    """Saves an edit within that time, and returns the list."""
    Path("repo/OWNERS").write_text(saved)
    Path("edited").write_text(edited)
    outcome = subprocess.run(
        [os.environ["PROGRAM"], "repo/OWNERS", "repo"],
        env={**os.environ, "VISUAL": "cp edited", "TMPDIR": os.getcwd()},
        input="s\n",
        capture_output=True,
        start_new_session=True,
        text=True,
        timeout=seconds,
    )
    assert outcome.returncode == 0, outcome.stderr
    assert Path("repo/OWNERS").read_text() == edited
    return outcome.stdout.splitlines()


def rules_for(patterns, owner="@team"):
    return "".join(f"{pattern} {owner}\n" for pattern in patterns) + "OWNERS @all\n"


# One owner changes.
paths = make_tree(teams=50)
saved = rules_for(paths)
assert save(saved, saved.replace("@team", "@new", 1)) == [f"{paths[0]}: @team -> @new"]
