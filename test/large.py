#!/usr/bin/env python3
"""Splits large and awkward notebooks with the built program, and checks them with Python's own
JSON writer and parser."""
import ast
import json
import os
import subprocess


def markdown(source, **metadata):
    return {"cell_type": "markdown", "metadata": metadata, "source": source.splitlines(True)}


def code(source, outputs=()):
    return {**markdown(source), "cell_type": "code", "execution_count": 1, "outputs": list(outputs)}


def as_jupyter_writes(notebook):
    return json.dumps(notebook, indent=1, sort_keys=True, ensure_ascii=False) + "\n"


def read(path):
    with open(path, encoding="utf-8") as file:
        return file.read()


def split(cells):
    """Returns the learner edition's cells, and the lines of the report."""
    cells = [{**cell, "id": f"c{index}"} for index, cell in enumerate(cells)]
    given = as_jupyter_writes({"cells": cells, "metadata": {}, "nbformat": 4, "nbformat_minor": 5})
    with open("a.ipynb", "w", encoding="utf-8") as file:
        file.write(given)
    command = [os.environ["PROGRAM"], "a.ipynb", "--out", "out"]
    run = subprocess.run(command, capture_output=True, text=True, timeout=60, check=True)

    assert read("out/instructor/a.ipynb") == given
    learner = read("out/learner/a.ipynb")
    assert "secret" not in learner
    parsed = json.loads(learner)
    assert learner == as_jupyter_writes(parsed)
    return parsed["cells"], run.stderr.splitlines()


def many_exercises(count):
    picture = {"output_type": "display_data", "metadata": {}, "data": {"image/png": "secret" * 1000}}
    cells = []
    for n in range(count):
        cells += [
            markdown(f"## Café ☕\t\x1b\n[answer](#Answer-{n}) [back](#cell-id=c{3 * n})"),
            code("def f():\n  # BEGIN SOLUTION\n  return 'secret'\n  # END SOLUTION", [picture]),
            markdown(f"## Answer {n}\nsecret", tags=["solution"]),
        ]
    kept, report = split(cells)
    assert [cell["id"] for cell in kept] == [f"c{n}" for n in range(3 * count) if n % 3 != 2]
    assert len(report) == count
    for cell in kept[1::2]:
        ast.parse("".join(cell["source"]))


def deep_nesting(depth):
    kept, _ = split([code("# BEGIN SOLUTION\nsecret\n" * depth + "# END SOLUTION\n" * depth)])
    assert kept[0]["source"] == ["...  # YOUR CODE HERE\n"]


def many_comments(count):
    solution = "// BEGIN SOLUTION\n/* secret\n */\n  secret\n// END SOLUTION\n"
    given = ["%%js\n"] + [piece * count + "\n" for piece in ["'\\", '"\\"', "/**/"]]
    kept, _ = split([code("".join(given) + solution * count)])
    assert kept[0]["source"] == given + ["  // YOUR CODE HERE\n"] * count


def many_starters(count):
    exercise = "# BEGIN STARTER\n# a\n# END STARTER\n# BEGIN SOLUTION\nsecret\n# END SOLUTION\n"
    tagged = [markdown("b", tags=["starter"]), markdown("secret", tags=["solution"])]
    kept, _ = split([code("\n" * count + exercise * count)] + tagged * count)
    assert [cell["source"] for cell in kept] == [["\n"] * count + ["a\n"] * count] + [["b"]] * count


def many_answers(count):
    solution = "<!-- BEGIN SOLUTION -->\nsecret\n<!-- END SOLUTION -->\n"
    blank = "// YOUR CODE HERE\n"
    cases = [
        (f"Why?\n{solution}" * count, "Why?\n\n*Your answer here.*\n\n" * count),
        (f"```c\n{solution}```\n" * count, f"```c\n{blank}```\n" * count),
        ("```c\n" + solution * count, "```c\n" + blank * count),
    ]
    long_answer = [markdown("<!-- BEGIN SOLUTION -->")] + [markdown("secret")] * count
    cells = [markdown(written + "end") for written, _ in cases]
    kept, _ = split(cells + long_answer + [markdown("<!-- END SOLUTION -->")])
    expected = [given + "end" for _, given in cases] + ["*Your answer here.*"]
    assert ["".join(cell["source"]) for cell in kept] == expected


def many_namesakes(count):
    links = "".join(f"[a](x/../a.ipynb#notes-{n + 1})\n" for n in range(count))
    far = "[a](" + "x/" * count + "../" * count + "a.ipynb#Notes)"
    below = [markdown("<h2>Notes</h2>" * count), markdown("<https://a.b>\n<a id=x></a>\n" * count)]
    kept, report = split([markdown("# Notes", tags=["solution"]), markdown(links + far)] + below)
    numbers = [""] + [f"-{n}" for n in range(1, count)]
    assert kept[0]["source"] == [f"[a](x/../a.ipynb#notes{n})\n" for n in numbers] + ["a"]
    assert len(report) == 1


def unclosed_markdown(count):
    pieces = ["[", "[a](", "[a](b '", "[a][", "<a ", "`` `", "<!--", "_a ", "]", "<a x='", "# A\n"]
    pieces += ["`# BEGIN SOLUTION` ", '"END HINT", ', "> [a]:\n", "<h2>", "</h2>", "<script>", "<h2><!--\n\n", "xbegin hint "]
    cells = [markdown(start + piece * count) for piece in pieces for start in ["", "# "]]
    cells += [markdown(" ".join("`" * size for size in range(1, 3000)))]
    cells += [markdown("![" * count + "](a)" * count), markdown("- " * count + "a" + "\n" * count)]
    kept, _ = split(cells)
    assert [cell["source"] for cell in kept] == [cell["source"] for cell in cells]


many_exercises(10_000)
deep_nesting(100_000)
many_comments(50_000)
many_starters(50_000)
many_answers(50_000)
many_namesakes(50_000)
unclosed_markdown(50_000)
