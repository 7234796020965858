# nbsplit

nbsplit is a command for people who teach with Jupyter notebooks. You keep each lesson in one
notebook and mark its solutions, and nbsplit makes two editions of it. The learner edition has room
to write in place of each solution, no saved outputs, and links that are repaired to match. The
instructor edition has everything, including your markers. Both are laid out as Jupyter saves them.

## A first run
From the top of this project, build the program and split the example lesson:

    stet release -o out/nbsplit
    out/nbsplit examples/averages.ipynb --out tmp/editions

That saves tmp/editions/learner/averages.ipynb and tmp/editions/instructor/averages.ipynb. The lesson
has a link to a section that learners don't get, so the run prints this report:

    nbsplit: examples/averages.ipynb (learner edition): cell 1, line 3: the link to #Why-it-works leads to a removed section, so it's now plain text

Here is the lesson's first exercise, as the instructor wrote it and as learners get it:

    def mean(values):                              def mean(values):
        # BEGIN HINT                                   # Look up sum and len.
        # Look up sum and len.                         ...  # YOUR CODE HERE
        # END HINT                         ->
        # BEGIN SOLUTION                           print(mean(heights))
        return sum(values) / len(values)
        # END SOLUTION

    print(mean(heights))

Before you hand out an edition, read the [known limits](#known-limits). The last section says
[what's proved and what's only tested](#whats-proved-and-whats-only-tested).

## Marking a lesson
Tag a whole cell `solution`, `hint`, `optional` or `starter`, or put markers around some of its
lines, as above. Learners never get a solution. They do get hints and optional sections, unless you
leave those out with `--without`.

A marker is `BEGIN` or `END` and then `SOLUTION`, `HINT`, `OPTIONAL` or `STARTER`, alone in a comment
on its own line. Other styles of comment work too, such as `//`, `--`, `%` and Markdown's
`<!-- -->`. Regions can nest and span cells, apart from starters. A marker that's unclosed or
crossed refuses the notebook, and is reported with its cell and line.

A slip in a marker or a tag could publish a solution, so these refuse the notebook too, in any case
and with `solutions` as well:
- A line isn't a marker, but has `begin solution` with only white space between the words, whatever
  touches them, as in `# Q1BEGIN SOLUTION`. That goes for `BEGIN HINT`, `BEGIN OPTIONAL` and
  `BEGIN STARTER` too, but only in capitals.
- A comment on its own line isn't a marker, but its only words, numbers aside, are `solution` and one
  of `begin`, `start`, `end` and `stop`, in either order, as in `# SOLUTION START`. That includes
  Markdown's `[//]:` and `[comment]:`, which can't hold a marker.
- A tag has `solution` among pieces with commas or white space between them, as in `solution, hint`.

To mention a marker in a sentence, put it directly inside backticks or double quotes, with no other
words there.

**Other words mark nothing and aren't reported,** so learners get what they were meant to hide. That
goes for the tag `answer`, for `# BEGIN ANSWER`, and for a label between a marker's words, as in
`# BEGIN Q1 SOLUTION`.

To show learners a cell's saved output, tag it `keep-output`. That has no effect on a cell that
holds any solution or starter. Look at such an output first, since it isn't searched for solution
text.

Tools also save results in a cell's metadata. So from a cell that held any solution, learners get
only the keys `id`, `cell_id`, `name`, `tags`, `nbgrader`, `slideshow`, `editable`, `deletable`,
`vscode`, `format` and `raw_mimetype`. The rest go, with no report.

## Running it
With `--out`, nbsplit takes any number of notebooks and saves their editions. Without it, it takes
one notebook and prints the learner edition.

| Option | What it does |
|-|-|
| `--out DIR` | It saves the editions in DIR/learner and DIR/instructor. |
| `--for learner`, `--for instructor` | It makes only that edition. |
| `--without hints`, `--without optional` | It leaves those out of the learner edition. You can give both. |
| `--keep-folders` | It saves each edition at its notebook's own path, and needs `--out`. |

| Exit code | What it means |
|-|-|
| 0 | Every edition was made. Reports about links go to standard error. |
| 1 | A file has a bad marker, tag or starter, or isn't a notebook. It gets no edition, but the others do. |
| 2 | The command line is wrong, a file can't be read, or it isn't [safe to save](#when-nothing-is-saved). |
| 3 | An edition couldn't be written. |
| 141 | The program that was reading the output stopped early, as `head` does. |

If a notebook is refused or can't be read, its editions from earlier runs stay as they were. Each one
that you asked for is named on standard error, since it may be out of date.

## Starters
A starter is an outline for learners to fill in. It belongs to the next solution, in its own cell or
a later one. Learners get it where it stands, and that solution gets no blank or answer space, even
if the starter is empty. The instructor edition keeps it as you wrote it.

    # BEGIN STARTER
    # # Add them up.                               # Add them up.
    # total = ____                         ->      total = ____
    # END STARTER
    # BEGIN SOLUTION
    total = sum(v)
    # END SOLUTION

In a code cell, comment out each line that isn't empty, so that your notebook runs. Use the sign that
a blank would have in that cell, such as `#` in Python or `--` below `%%sql`. Learners get the line
without that one sign and at most one space after it, and a closing sign such as `-->` goes
likewise. So `# %%sql` gives `%%sql`. In other cells, a starter is passed on as written.

A starter may be in a hint or an optional section. If you leave that out, the starter goes too, and
its solution is treated as having none.

The notebook is refused, whichever editions you ask for, in these cases:
- A starter is inside a solution, spans cells or holds another marker.
- A starter has no solution after it, or has anything but empty lines and hints between the two. The
  markers of an optional section may be there too.
- A solution has two starters.
- A starter's line, in a code cell, isn't commented out.

## Answer spaces
A solution that begins in Markdown, reaches no code cell, has no starter and isn't left out may get
room for a written answer:

    1. Why is B heavier?                           1. Why is B heavier?
       <!-- BEGIN SOLUTION -->
       It has adults.                      ->         *Your answer here.*
       <!-- END SOLUTION -->
    2. Is the mean fair?                           2. Is the mean fair?

- If it begins inside a code fence, it gets an ordinary blank, in the fence's language or else the
  notebook's.
- Otherwise, it depends on the last line above it, in any cell, passing over empty lines and markers.
  If that's Markdown outside any solution, it's taken for a question. Learners get
  `*Your answer here.*`, indented like the BEGIN marker and set off by empty lines.
- Below anything else, it's taken for an explanation, and learners get nothing.

**That's only a guess, since the words aren't read.** An explanation directly below your prose gets
an answer space, and the answer to a question that ends in a code cell doesn't. A starter overrides
the guess either way: an empty one gives nothing, and one that says `*Your answer here.*` gives that.

## Links
A link to a removed heading, HTML anchor or `#cell-id=` becomes plain text, and is reported. A link
such as `#notes-2` is renumbered when an earlier "Notes" is removed. That goes for a relative link
that comes back to its own notebook too, such as `ex.ipynb#notes-2` or `../day1/ex.ipynb#notes-2` in
day1/ex.ipynb, which keeps its path. Links to other files aren't followed or changed.

A link is reported and left alone if it led nowhere in the original, if its `[label]:` definition is
removed, or if removing a region from its cell breaks its syntax.

The heading `## Big Idea` is `#Big-Idea` in Jupyter, and on GitHub it's `#big-idea`, or `#big-idea-1`
if it's the second. A link leads to the first HTML anchor or heading that has exactly its name in
Jupyter, and GitHub's names count only if there's none. A heading from `<h1>` to `<h6>` that opens
and closes on one line has the names of a Markdown heading with the same words, and any `id` of its
own. Both kinds are numbered together.

## Keeping your folders
Editions are saved under their notebooks' file names alone. With `--keep-folders`, each is saved at
the path that you gave for its notebook. So notebooks in different folders may have the same name,
and a link from one folder to another still works.

    out/nbsplit examples/averages.ipynb --out tmp/editions --keep-folders

That prints the same report as the first run, and saves the same editions as
tmp/editions/learner/examples/averages.ipynb and tmp/editions/instructor/examples/averages.ipynb.

A `./` or a doubled slash makes no difference, and `..` cancels the folder before it. Folders are
made as they're needed, and none for a notebook that's refused. Only notebooks are saved, so copy
data files and pictures yourself.

## When nothing is saved
No edition is saved, and the exit code is 2, in these cases:
- An edition would replace one of the notebooks that you gave.
- Two notebooks have the same file name, or with `--keep-folders` the same path, ignoring case.
- With `--keep-folders`, a path is absolute or leaves the current folder, as `../day2/plots.ipynb`
  does. So run it from your workshop's top.
- Symbolic links make learner/ and instructor/ one folder, or would once the missing one was made,
  whichever edition you ask for.
- You ask for the instructor edition, and its folder is inside the learners'.
- With `--keep-folders`, symbolic links would bring two editions to one file, or an instructor
  edition to learner/ or to the folder of its own learner edition, ignoring case.

Otherwise, learner/ and instructor/ may be symbolic links to two different folders in the output
folder. A link in a kept folder's place is followed if it stays in its learner/ or instructor/, and
is a failure to write if it doesn't. Other links that you put inside learner/ aren't looked for,
wherever they lead.

## Known limits
**These can show learners an answer, with no report:**
- Other words for a marker mark nothing: `# BEGIN Q1 SOLUTION`, `# BeginSolutionPartA`,
  `# START OF SOLUTION`, `# BEGIN YOUR SOLUTION`, `# SOLUTION BEGINS`, `x = 1 # SOLUTION START`,
  `\begin{solution}` and `# BEGIN ANSWER`. Nor does a marker in backticks, even alone on its line.
- The tags `answer`, `solution-1`, `solution;hint` and `solution，hint` mark nothing.
- Other tools' marks aren't read, such as nbgrader's `"solution": true` and
  `### BEGIN HIDDEN TESTS`, and Otter's `x = 42 # SOLUTION`.
- A solution's picture stays in the file if its `[p]: attachment:k.png` is outside the solution.
- A `keep-output` cell can show a result that a solution worked out.
- A symbolic link that you put in learner/ can lead to instructor/.
- If the instructor edition can't be saved, the learner edition isn't tried or named. So an old one
  stays, and may hold a solution that you've marked since.

These can break a link, or leave one unrepaired:
- If a hint is directly above an underlined heading, it joins the title, and a link to that heading
  is renamed to one that doesn't work in Jupyter, with no report.
- Removing a dead link's definition can turn the lines below it into HTML or code, which breaks their
  links with no report.
- A backtick in an HTML attribute or a link's title can hide the links after it. A link that's all of
  a footnote, as in `[^1]: [key](#Key)`, is missed too, and so is an HTML heading on several lines.
- Colab's `#scrollTo=` is reported as leading nowhere, and never repaired, if it has more after an
  `&`, or names the `metadata.id` of a cell that has another `id`.
- A link to its own notebook is taken for one to another file if it only comes back by a symbolic
  link that isn't in the path that you gave. If the notebook is itself a symbolic link, give its path
  from your workshop's top.

These affect a blank, or how an edition looks:
- `%%script bash`, `%%shell`, `%%bigquery` and `%%writefile` cells get Python's blank.
- An empty `kernelspec.language`, as Spark's kernels save, hides the notebook's language, so blanks
  and starters use `#`.
- Python's `...` is a syntax error in place of a dict's entry, a step of a chain or an `elif`.
- Removing a marker's line can join the Markdown around it, so that a hint becomes a heading above
  `---`, or a row of the table above it. An answer space inside `$$` cuts the formula in two.
- A widget in a `keep-output` cell shows nothing, since its saved state is removed.

## What's proved, and what's only tested
In short, it's proved that learners get no line of a solution that has been recognized, and no output
from its cell, apart from one gap for Markdown with links that's described below. Recognizing markers
and tags is only tested, so **no proof protects a solution whose markers aren't recognized**. The
proofs cover what happens to a notebook after its JSON is read, and before an edition's is written.

These are proved for every input, apart from that gap:
- A notebook is accepted exactly when none of its markers or tags is malformed, its markers nest and
  are all closed, and its starters keep the rules above. Which lines begin a starter, and which may
  come between it and its solution, is only tested. An edition is only saved once a notebook has been
  accepted.
- Each line counts as a solution, a hint, optional or a starter exactly when its cell has that tag
  or such a region is open there, however many cells back it began.
- A cell of the learner edition has all of its lines, unchanged and in order, apart from solutions,
  markers and the sections that you left out, and with a starter's code uncommented. All that's added
  is blanks, answer spaces, and an empty line wherever an answer space would touch other text. A
  blank or an answer space replaces a line of a solution, and holds only white space and fixed words.
- Learners get all of a starter's lines or none. No solution gets more than one blank or answer
  space, or either of them as well as a starter.
- Learners get no output or execution count from a cell that held any solution. They get those of
  just the cells that are tagged `keep-output`, held no starter and have nothing withheld.
- From a cell that held any solution, learners get just the metadata that's listed above, unchanged.
  Every other cell keeps all of its metadata, as does each of the instructor's.
- Cells keep their identifiers and their order, and none is repeated. One is dropped only if
  something in it was hidden and nothing but white space is left.
- Repairing links puts nothing into a cell but empty `<span>`s and the names of headings that are
  found in the edition itself.
- Each link within the notebook that's found either still leads where it did, or has a new name or a
  report planned for it. No change is planned for a link that still works, and none is planned to go
  if its target is found in the edition. Finding links and their targets, telling which paths lead
  back to the notebook, escaping a new name, carrying out just that plan and printing its reports are
  only tested.
- The program changes the disk only by making folders and saving editions, and saves none until the
  checks below have passed.
- `--keep-folders` never takes folders from an absolute path, and never keeps one named `.` or `..`.
  That it keeps the right ones, and saves nothing if a path is refused, is only tested.

A Markdown cell with any link in it, even to a website or a picture, has a gap in these proofs. The
rules about its lines are proved up to the repair of its links, and the repair is proved by itself.
That the edition gets just the repaired text, and so none of a solution, is only tested.

These are checked on every run:
- A link's new name leads to its old target.
- No edition would replace a notebook that was given or another edition, and no instructor edition
  would be saved in the learners' folder. That these checks catch each case, and look at the paths
  that are then saved, is only tested. They can't see a symbolic link that's made during the save,
  and don't look for a kept folder that's mounted in two places.

The rest is only tested:
- Markers, tags and the slips in them are recognized, in generated spellings and among generated
  text, labels and quotations. Every `begin solution` that isn't a marker or quoted is refused.
- The right solutions get a blank or an answer space, with the right indentation and language.
- A starter's line has to be commented out with the right sign, and loses just that sign.
- Markdown is read as in CommonMark and GitHub's tables. The program knows nothing of formulas or
  footnotes, and hasn't been compared with Jupyter itself. Where a viewer reads a cell differently,
  a link can break with no report.
- A link that's cut by a region is reported, and removing one link leaves the others working.
- A solution's attachments and the state of widgets are removed, and JSON is read and written
  faithfully.
- The options work, each edition goes to the right place, such as the learner edition to learner/,
  and earlier editions are reported.
- An edition has the same contents with `--keep-folders` as without it.

The tests compare whole editions of random lessons with a model, including their blanks, starters,
answer spaces, metadata, links and reports. They follow links among headings and anchors whose names
clash, and try every short path from a notebook back to itself. They also try over 200 layouts of
the two folders on a real disk, and 1,000 random workshops with kept folders and links. They cut the
power during a save, and split a notebook of 67 MB and 30,000 cells, which takes about a second.
