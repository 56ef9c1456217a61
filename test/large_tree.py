#!/usr/bin/env python3
"""Runs the built program, $PROGRAM, on 50,000 files and 2,000 rules, and checks its whole list."""
import os
import subprocess
from pathlib import Path

TEAMS, FILES_PER_TEAM = 2000, 25

rules = ["** @all"]
rules += [f"services/team{team}/** @team{team}" for team in range(TEAMS)]
rules += [f"**/vendor{number}/** @legal" for number in range(100)]
added = "**/*0.go @go\n"

expected = []
for team in range(TEAMS):
    folder = f"services/team{team}/internal/handlers"
    Path("repo", folder).mkdir(parents=True)
    for number in range(FILES_PER_TEAM):
        path = f"{folder}/request_{number}.go"
        Path("repo", path).touch()
        if number % 10 == 0:
            expected.append(f"{path}: @team{team} -> @go")

original = "\n".join(rules) + "\n"
Path("repo/OWNERS").write_text(original)
Path("edited").write_text(original + added)

run = subprocess.run(
    [os.environ["PROGRAM"], "repo/OWNERS", "repo"],
    env={**os.environ, "VISUAL": "cp edited"},
    input="s\n",
    capture_output=True,
    text=True,
    timeout=120,
)
assert run.returncode == 0, run.stderr
assert run.stdout.splitlines() == sorted(expected)
assert Path("repo/OWNERS").read_text() == original + added
