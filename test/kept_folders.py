#!/usr/bin/env python3
"""Runs --keep-folders on a real disk, among random links and on large workshops, and looks for harm
in what it leaves behind."""
import json
import os
import random
import shutil
import subprocess
from pathlib import Path

READERS = ["instructor", "learner"]
NOTEBOOKS = ["a", "x/a", "y/a", "x/y/a", "learner/a", "ed/learner/z/a", "ed/instructor/z/a"]
PLACES = [f"ed/{reader}{below}" for reader in READERS for below in ["", "/x", "/y", "/x/y"]]
TARGETS = [".", "..", "x", "y", "z", "x/y", "x/../z", "../y", "../..", "instructor/x", "learner/x"]
TARGETS += ["../learner", "../learner/x", "../instructor/x", "instructor/../learner/z"]


def notebook(path):
    """Each of its editions says which notebook it's from."""
    cells = [
        {"cell_type": "raw", "source": f"from {path}."},
        {"cell_type": "code", "source": "secret", "metadata": {"tags": ["solution"]}},
    ]
    return json.dumps({"cells": cells})


def start_workshop(paths):
    shutil.rmtree("workshop", ignore_errors=True)
    for path in paths:
        Path("workshop", path).parent.mkdir(parents=True, exist_ok=True)
        Path("workshop", path).write_text(notebook(path))


def split(paths, asked):
    command = [os.environ["PROGRAM"], *paths, "--out", "ed", "--keep-folders"]
    command += [f"--for={reader}" for reader in asked]
    return subprocess.run(command, cwd="workshop", capture_output=True, text=True, timeout=100)


def has_editions(paths, asked):
    return all(
        f"from {path}." in text and ("secret" in text) == (reader == "instructor")
        for path in paths
        for reader in asked
        for text in [Path("workshop/ed", reader, path).read_text()]
    )


def files():
    paths = [Path(folder, name) for folder, _, names in os.walk("workshop") for name in names]
    return {path.resolve(): path.read_text() for path in paths if not path.is_symlink()}


def among_links(rng):
    """Returns the exit code."""
    paths = rng.sample(NOTEBOOKS, 3)
    asked = rng.choice([READERS, READERS, ["instructor"], ["learner"]])
    start_workshop(paths)
    links = {}
    for place in sorted(rng.sample(PLACES, rng.randrange(4))):
        link = Path("workshop", place)
        if not link.exists() and not any(parent.is_symlink() for parent in link.parents):
            link.parent.mkdir(parents=True, exist_ok=True)
            links[place] = rng.choice(TARGETS)
            link.symlink_to(links[place])

    before = files()
    run = split(paths, asked)
    after = files()
    case = (links, run)
    assert before.items() <= after.items(), case

    top = Path("workshop/ed").resolve()
    learners = Path(os.path.realpath(top / "learner"))
    for path in after.keys() - before.keys():
        assert top in path.parents, case
        assert not ("secret" in after[path] and learners in path.parents), case

    if run.returncode == 0:
        assert has_editions(paths, asked), case
        assert len(after) == len(before) + len(paths) * len(asked), case
    else:
        assert links, case
    return run.returncode


def large_workshop(paths):
    start_workshop(paths)
    for _ in ["new folders", "earlier editions"]:
        run = split(paths, READERS)
        assert (run.returncode, run.stderr) == (0, ""), run.stderr
        assert has_editions(paths, READERS)


assert {among_links(random.Random(seed)) for seed in range(1000)} == {0, 2, 3}
large_workshop([f"week{week}/day {day}/é.ipynb" for week in range(50) for day in range(10)])
large_workshop(["d/" * 500 + "a.ipynb"])
