#!/usr/bin/env python3
"""Times the built program, $PROGRAM, on rules that have a line for each file."""
import os
import subprocess
from pathlib import Path


def make_tree(teams):
    """Returns the paths, of which there are a thousand for each team."""
    paths = []
    for team in range(teams):
        for component in range(100):
            folder = f"services/team{team:03}/component{component:02}"
            Path("repo", folder).mkdir(parents=True, exist_ok=True)
            paths += [f"{folder}/file{number}.py" for number in range(10)]
    for path in paths:
        Path("repo", path).touch()
    return paths


def save(saved, edited, seconds=10):
    """Saves an edit within that time, and returns the list."""
    Path("repo/OWNERS").write_text(saved)
    Path("edited").write_text(edited)
    outcome = subprocess.run(
        [os.environ["PROGRAM"], "repo/OWNERS", "repo"],
        env={**os.environ, "VISUAL": "cp edited", "TMPDIR": os.getcwd()},
        input="s\n",
        capture_output=True,
        start_new_session=True,
        text=True,
        timeout=seconds,
    )
    assert outcome.returncode == 0, outcome.stderr
    assert Path("repo/OWNERS").read_text() == edited
    return outcome.stdout.splitlines()


def rules_for(patterns, owner="@team"):
    return "".join(f"{pattern} {owner}\n" for pattern in patterns) + "OWNERS @all\n"


def cpu_time():
    return os.times().children_user + os.times().children_system


def least_cpu_time(paths):
    saved = rules_for(paths)
    times = []
    for _ in range(3):
        before = cpu_time()
        assert len(save(saved, saved.replace("@team", "@new", 1), seconds=20)) == 1
        times.append(cpu_time() - before)
    return min(times)


# One owner changes.
paths = make_tree(teams=50)
saved = rules_for(paths)
assert save(saved, saved.replace("@team", "@new", 1)) == [f"{paths[0]}: @team -> @new"]

# No such rules take long, however they're written or ordered, and whatever the edit does to them.
everything = [f"{path}: @team -> @new" for path in paths]
respelled = ["/" + path.replace(".", "\\.") for path in reversed(paths)]
assert save(saved, rules_for(respelled, "@new")) == everything
assert save(saved, saved + rules_for(paths, "@new")) == everything
assert save(saved, rules_for(paths, "@new") + saved) == []
assert save(saved, "** @new\n" + rules_for(f"old/{path}" for path in paths)) == everything
assert save(saved, "** @all\n" + saved + "**/*.py @new\n") == everything
assert save(saved, saved + rules_for([paths[0]] * len(paths), "@new")) == everything[:1]

# Twice the files and lines take about twice as long. Were each file tried against each line, it
# would be four times.
once = least_cpu_time(paths)
twice = least_cpu_time(make_tree(teams=100))
assert twice < 3.2 * once, (once, twice)
