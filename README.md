# nbsplit

Makes learner and instructor editions of Jupyter notebooks. Learners get a blank in place of each
solution, no saved outputs, and links that are repaired to match. The instructor edition has
everything. Both are laid out as Jupyter saves them.

Build it with `stet release -o out/nbsplit`, and put out/ on your PATH. Then:

    nbsplit examples/averages.ipynb                    # prints the learner edition
    nbsplit examples/averages.ipynb --for instructor
    nbsplit examples/averages.ipynb --without hints --without optional
    nbsplit examples/*.ipynb --out tmp/editions        # saves both, in learner/ and instructor/

| Exit code | Meaning |
|-|-|
| 0 | Every edition was made. Reports about links go to standard error. |
| 1 | A file has a bad marker, or isn't a notebook. It gets no edition, but the others do. |
| 2 | The command line is wrong, or a file can't be read. |
| 3 | An edition couldn't be written. |

## Marking a lesson
Tag a whole cell `solution`, `hint` or `optional`, or put markers around some lines:

    def mean(values):                              def mean(values):
        # BEGIN HINT                                   # Look up sum and len.
        # Look up sum and len.                         ...  # YOUR CODE HERE
        # END HINT                         ->
        # BEGIN SOLUTION
        return sum(values) / len(values)
        # END SOLUTION

A marker is `BEGIN` or `END` and then `SOLUTION`, `HINT` or `OPTIONAL`, alone in a comment on its own
line. Other styles of comment work too, such as `//`, `--`, `%` and Markdown's `<!-- -->`. Regions
can nest and span cells. A marker that's unclosed, crossed or on a line with other words is reported
with its cell and line.

To show learners a cell's saved output, tag it `keep-output`. That has no effect on a cell that
holds any solution. Look at such an output first, since it isn't searched for solution text.

## Links
A link to a removed heading, HTML anchor or `#cell-id=` becomes plain text, and is reported. A link
such as `#notes-2` is renumbered when an earlier "Notes" is removed. Links to other files aren't
checked or changed.

## What's proved, and what's tested
Proved, for every input:
- Markers are accepted exactly when they nest and are all closed, and a line is counted as inside
  just the regions that are open there. An edition is only written once they're accepted.
- No line that's labeled as a solution is chosen for learners, and nor are its cell's outputs.
- Every other line is chosen, apart from markers and the sections that you left out. A cell is
  dropped only if something in it was hidden and nothing but white space is left.
- The cells that are chosen are in their original order, and none is repeated.

Checked on every run: a link is only kept or renumbered if its name leads to the same place as
before, and no edition is saved over a notebook that was given.

Only tested: recognizing markers and tags, carrying the labels and choices from one step to the next,
blanks, clearing outputs and attachments, keeping identifiers, reading Markdown, rewriting links and
writing JSON. The tests compare whole editions of random lessons with a model, cut the power during
a save, and split a notebook of 67 MB and 30,000 cells, which takes under a second. Links are found
by the program's own reading of Markdown, which hasn't been compared with a real viewer's.
