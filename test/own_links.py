#!/usr/bin/env python3
"""Writes every short path as a link in one notebook, and splits it from each folder of a real disk.
Just the links that come back to the notebook have to be repaired, however it's named."""
import itertools
import json
import os
import subprocess
from pathlib import Path
from urllib.parse import unquote

NOTEBOOK = Path("week/day 1/ex.ipynb").resolve()
STEPS = ["..", ".", "", "week", "day%201", "day2"]
PATHS = [
    "/".join([*folders, name])
    for count in range(5)
    for folders in itertools.product(STEPS, repeat=count)
    for name in ["ex.ipynb", "other.ipynb", "ex.ipynb/"]
]
PATHS += ["https://a.b/../../ex.ipynb", "//a.b/../ex.ipynb"]


def comes_back(path):
    is_relative_file = not path.startswith(("/", "https:")) and not path.endswith("/")
    return is_relative_file and os.path.normpath(NOTEBOOK.parent / unquote(path)) == str(NOTEBOOK)


def links(path):
    return f"[a]({path}#Key) [b]({path}#notes-1)\n"


def check(folder, given, *options):
    command = [os.environ["PROGRAM"], given, "--for=learner", "--out=ed", *options]
    run = subprocess.run(command, cwd=folder, capture_output=True, text=True, timeout=60, check=True)
    saved = Path(folder, "ed/learner", given if options else "ex.ipynb")
    found = json.loads(saved.read_text())["cells"][0]["source"]
    for path, line in zip(PATHS, found, strict=True):
        expected = f"a [b]({path}#notes)\n" if comes_back(path) else links(path)
        assert line == expected, (folder, given, line)
    assert len(run.stderr.splitlines()) == sum(map(comes_back, PATHS)), (folder, given)


cells = [
    {"cell_type": "markdown", "source": [links(path) for path in PATHS]},
    {"cell_type": "markdown", "source": "# Key\n# Notes", "metadata": {"tags": ["solution"]}},
    {"cell_type": "markdown", "source": "# Notes"},
]
for folder in ["week/day 1/data", "week/day2"]:
    os.makedirs(folder)
NOTEBOOK.write_text(json.dumps({"cells": cells}))

for folder in [".", "week", "week/day 1", "week/day 1/data", "week/day2"]:
    relative = os.path.relpath(NOTEBOOK, folder)
    for given in [relative, f".//{relative}", str(NOTEBOOK)]:
        check(folder, given)
    if not relative.startswith(".."):
        check(folder, relative, "--keep-folders")

# The notebook may be a symbolic link. The name of the file that it leads to means nothing here.
NOTEBOOK.rename("week/day 1/other.ipynb")
NOTEBOOK.symlink_to("other.ipynb")
check(".", "week/day 1/ex.ipynb")
