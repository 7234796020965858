#!/usr/bin/env python3
"""Lays out learner/ and instructor/ in many ways on a real disk. Python works out where each leads,
and so what the built program has to do."""
import errno
import itertools
import os
import shutil
import subprocess
from pathlib import Path

TOP = Path("top").resolve()
OUT = TOP / "out"
ASKED = [["instructor"], ["learner"], ["instructor", "learner"]]

# Each of the two is missing, or is a folder, or is a link to one of these.
TARGETS = ["OTHER", "./OTHER/", f"{OUT}/OTHER", "../out/OTHER", "to_OTHER", "deep/../../OTHER"]
TARGETS += ["OTHER/sub", "a", "a/sub", "ab", "nowhere", ".", "../outside"]
LAYOUTS = ["missing", "folder"] + TARGETS


def lay_out(learner, instructor):
    shutil.rmtree(TOP, ignore_errors=True)
    for folder in ["out/a/sub", "out/ab", "outside"]:
        (TOP / folder).mkdir(parents=True)
    (OUT / "deep").symlink_to("a/sub")
    (TOP / "alias").symlink_to("out")
    layouts = [("learner", "instructor", learner), ("instructor", "learner", instructor)]
    for name, other, layout in layouts:
        (OUT / f"to_{name}").symlink_to(name)
        if layout == "folder":
            (OUT / name / "sub").mkdir(parents=True)
        elif layout != "missing":
            os.symlink(layout.replace("OTHER", other), OUT / name)


def real(name):
    try:
        os.stat(OUT / name)
    except OSError as error:
        if error.errno == errno.ELOOP:
            return OUT / name
    return Path(os.path.realpath(OUT / name))


def split(asked):
    """Returns the run, and for each folder that got an edition, whether it has the solution."""
    command = [os.environ["PROGRAM"], "a.ipynb", "--out", "top/out"]
    command += [f"--for={name}" for name in asked]
    run = subprocess.run(command, capture_output=True, text=True, timeout=60)
    saved = {
        Path(folder): "secret" in Path(folder, "a.ipynb").read_text()
        for folder, _, files in os.walk(TOP)
        if "a.ipynb" in files
    }
    return run, saved


def can_save_in(path):
    """The program follows a link only to a folder that exists, and never by way of out's parent."""
    if not path.is_symlink():
        return True
    target = Path(os.readlink(path))
    return path.is_dir() and target.parts[:1] != ("..",) and all(
        can_save_in(step) for step in [OUT / target, *(OUT / target).parents]
    )


def check(learner, instructor, asked):
    lay_out(learner, instructor)
    is_shared = real("instructor") == real("learner")
    is_inside = "instructor" in asked and real("learner") in real("instructor").parents
    savable = list(itertools.takewhile(lambda name: can_save_in(OUT / name), asked))
    names = sorted(os.listdir(OUT))

    run, saved = split(asked)
    case = (learner, instructor, run, saved)
    if is_shared or is_inside:
        assert run.returncode == 2 and "learners would get solutions" in run.stderr, case
        assert saved == {} and sorted(os.listdir(OUT)) == names, case
    else:
        assert run.returncode == (0 if savable == asked else 3), case
        assert saved == {real(name): name == "instructor" for name in savable}, case


def check_detour(learner, instructor, asked):
    """The program may not read a link outside out/, so this one only shows once the folder exists."""
    lay_out(learner, instructor)
    run, saved = split(asked)
    assert run.returncode == 2 and saved == {}, (learner, instructor, run, saved)


Path("a.ipynb").write_text(
    '{"cells": [{"cell_type": "code", "source": "secret", "metadata": {"tags": ["solution"]}}]}'
)
for case in itertools.product(LAYOUTS, LAYOUTS, ASKED):
    check(*case)

for asked in ASKED:
    check_detour("../alias/OTHER", "folder", asked)
    check_detour("folder", "../alias/OTHER", asked)
check_detour("../alias/OTHER", "missing", ["instructor", "learner"])
check_detour("missing", "../alias/OTHER", ["learner"])
