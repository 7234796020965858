# Reviews

## 2027-01-08, of commit 7a8c093
I read all the code but the tests, and ran the built program on:
- About 100 small notebooks: near misses of markers, text that resembles one, starters, magics,
  answer spaces, attachments, headings, links, unusual JSON numbers and a file that's cut short.
- About 100 command lines, with and without `--keep-folders`: odd names, folders and pipes as
  notebooks, symbolic links, an output folder inside the workshop, and six runs at once. No given
  notebook was overwritten, and no instructor edition was saved in learner/.
- 12,000 notebooks of random Markdown signs around regions. None panicked or leaked a solution.
- Ten large notebooks of different shapes, up to 55 MB. The slowest took 4 seconds.

There's no notebook viewer on this machine, so what one would show is from my knowledge of Jupyter
and CommonMark. I couldn't try a folder that's mounted twice.

### Bugs, worst first
**1. A solution is published if a label touches the front of both markers.** One code cell:

    def f():
        # ここからBEGIN SOLUTION
        return 42
        # ここまでEND SOLUTION

The labels mean "from here" and "to here", and Japanese and Chinese are written without spaces.
`# 第1题BEGIN SOLUTION` and `# Q1BEGIN SOLUTION`, each with its END, do the same.
- Right: refuse it, with exit code 1. NOTES.md says that a marker's words in capitals on a line with
  other text refuse the notebook, and that a number is other text. It does refuse
  `# BEGIN SOLUTION解答`, `# BEGIN SOLUTION1` and `# ここから BEGIN SOLUTION`.
- Seen: exit code 0, no report, and the learner edition has `return 42`.

**2. Links to a heading that's written in HTML go wrong.** Jupyter gives `<h2>Notes</h2>` the name
`#Notes`, as it does `## Notes`. Each row is three Markdown cells, of which the first is
`[n](#Notes)`.

| Second cell | Third cell | Right | Seen |
|-|-|-|-|
| `<h2>Notes</h2>`, tagged `solution` | `## Notes` | Plain text, and a report | It's kept with no report, and now leads to the third cell |
| `<h2>Notes</h2>` | `## Notes`, tagged `solution` | It's kept, since its target is | It becomes `n`, and is reported as leading to a removed section |
| `<h2>Notes</h2>`, tagged `solution` | None | Plain text, and a report | It stays a link, and is reported as leading nowhere even in the original |

The first breaks rule 6 of NOTES.md, and its "A link to a removed heading never passes to another
with the same title". The second breaks rule 5. A working link to an HTML heading that stays is also
reported as leading nowhere.

**3. A link to its own notebook by way of a folder breaks with no report.** That's how a table of
contents would be written if each day's notebook has a copy. day1/ex.ipynb has three Markdown cells:
`[key](../day1/ex.ipynb#Key) [more](../day1/ex.ipynb#notes-1)`, then the lines `## Key` and
`## Notes` in a cell that's tagged `solution`, then `## Notes`. Run
`nbsplit day1/ex.ipynb --out ed --keep-folders`.
- Right: by rule 6, each link still leads where it did or is reported, as one that's written
  `./ex.ipynb#Key` is. The exception in README.md and the ticket is for links to other files.
- Seen: exit code 0 and no report. Both links are unchanged, and both now lead nowhere.

**4. Some cells that aren't Python get Python's blank.** In a Python notebook, a code cell has the
lines `%%script bash`, `# BEGIN SOLUTION`, `x` and `# END SOLUTION`. `%%shell`, `%%bigquery` and
`%%writefile a.c` do the same.
- Right: a comment, such as `# YOUR CODE HERE`. NOTES.md says that a blank is a comment in the
  language of the cell's magic, and `#` for an unknown one.
- Seen: `...  # YOUR CODE HERE`, which a shell would try to run.

### For the owner to decide
The program keeps to README.md and NOTES.md in each of these, but they could hurt. I saw each one,
with exit code 0 and no report.
- **Other words for a marker publish the solution.** These all mark nothing: `# START OF SOLUTION`,
  `# BEGIN YOUR SOLUTION`, `# SOLUTION BEGINS`, `x = 1 # SOLUTION START`, `\begin{solution}`,
  `# BEGIN ANSWER` and the tag `answer`. Nor does `` `# BEGIN SOLUTION` `` in backticks, alone on a
  line of Markdown. Should they be refused?
- **A solution's picture can reach learners.** If the solution has `![plot][p]`, and
  `[p]: attachment:k.png` is outside it, k.png stays in the learner's file, though nothing shows it.
- **A `keep-output` cell can show a solution's result,** such as the `42` that the cell above worked
  out.
- **A link in learner/ can lead to the solutions.** With `ed/learner/key -> ../instructor`, both
  editions are saved, and a copy of learner/ that follows links has both.
- **Removing a marker's line can change how the Markdown around it looks.** A hint with `---`
  directly below its `<!-- END HINT -->` becomes a heading, and with `--without hints` the task above
  it does. A hint directly below a table becomes a row of it. Should an empty line be left there?
- **Formulas and footnotes aren't understood.** A solution between `% BEGIN SOLUTION` and its END
  inside `$$` gets an answer space whose empty lines cut the formula in two. In
  `[^1]: [key](#Key)`, a link to a removed heading is neither repaired nor reported.

## 2027-01-08, second review, of commit 43e3caa
The code hasn't changed since the review above, so its four bugs are still open, and I number on from
them. I read the code again, apart from the tests and src/secrecy.stet, and ran the built program on:
- 6,000 random Markdown cells, comparing their links before and after with those that a real
  CommonMark reader finds (rustdoc's). That found bugs 5, 8 and 9.
- 30,000 notebooks of random signs, Unicode and control characters, with starters, in six languages.
  None panicked or leaked a solution, and each instructor edition had just its notebook's contents.
- About 80 small notebooks: names that two targets share, other tools' metadata, attachments' names,
  blanks inside statements, and labels on markers.
- About 20 command lines: saves that fail partway, hard links, permissions, long and non-UTF-8 names,
  and the program piped into itself. No edition was left half written.
- The limits: 9,990 levels of nesting, an output with 500,000 keys, and files just under and just
  over 1 GiB. The slowest took 6 seconds, and the largest about 3 GB of memory.

There's still no notebook viewer here, so what Jupyter, Colab and Spark's kernels do is from my own
knowledge. Below, "the key" is a last cell, `## Key`, that's tagged `hint`, and each run has
`--without hints` unless it says otherwise. The exit code was 0 unless I give it.

### Bugs, worst first
**5. A web address in angle brackets, alone on its line, hides the Markdown below it.** That goes for
`<https://numpy.org>` and `<https://numpy.org/doc/stable/>` at the top of a paragraph, as far as the
next empty line. `<https://docs.python.org/3/>` is fine. This cell is followed by the key:

    ## Docs
    <https://numpy.org>
    ## Next
    [the key](#Key)

- Right: plain text and a report, by rule 6. README.md says that Markdown is read as in CommonMark,
  and rustdoc finds both headings and the link.
- Seen: the dead link stays, with no report.

Headings and code fences are missed there too:
- Take the cells `[n](#Notes)`, then the lines `<https://numpy.org>` and `## Notes`, then `## Notes`
  tagged `hint`. The link's target stays, but the link is removed and reported, against rule 5.
- A solution in a `python` fence directly below the address gets `*Your answer here.*` inside the
  fence, and not a blank.

**6. An HTML anchor is overlooked if an earlier heading has the same name on GitHub.** In Jupyter,
`## Answer` is only `#Answer`, so `#answer` leads to the anchor. Each row is three Markdown cells.

| First | Second | Third | Right | Seen |
|-|-|-|-|-|
| `[a](#answer)` | `## Answer` | `<a id="answer"></a>It is 42.`, tagged `hint` | A report, by rule 6 | It's kept with no report, and in Jupyter leads nowhere |
| `[a](#results)` | `## Results`, tagged `hint` | `<a id="results"></a>` above `## Final results` | It's kept, by rule 5 | It becomes `a`, and is reported as leading to a removed section |

The first row goes the same way with `[a](#data)`, `## Data`, and `## data` tagged `solution`.

**7. A link that works in Jupyter is renamed to one that doesn't, with no report.** The first cell is
`[n](#Notes)`, and the second is below. Use no options.

    <!-- BEGIN HINT -->
    Try sum.
    <!-- END HINT -->
    Notes
    -----

- Right: the link still works, or it's reported, by rule 6.
- Seen: it becomes `[n](#try-sumnotes)`, which isn't Jupyter's name for any heading. The hint has
  joined the heading, which is like the fifth question above, but here a link is lost too.

**8. Removing a dead link's definition can break a working link, with no report.** This cell is
followed by the key and by `## Notes`:

    [k]: #Key
    <img src="a.png">
    See [notes](#Notes) and [the key][k].

- Right: `[notes](#Notes)` is still a link, or it's reported. README.md says "Any link is reported if
  removing other lines of its cell breaks its syntax."
- Seen: only `#Key` is reported. Without its first line the cell is a block of HTML, and rustdoc finds
  no link in it. An indented line below the definition becomes code in the same way.

**9. Minor: a backtick in an HTML attribute or a link's title hides the links after it.** The cell
``<img src="a.png" alt="the ` key"> See [the key](#Key) for `x`.`` is followed by the key.
- Right: plain text and a report, by rule 6. rustdoc finds the link.
- Seen: the dead link stays, with no report.

**10. Minor: an empty `kernelspec.language` hides the notebook's language.** Spark's kernels save
`"kernelspec": {"language": ""}` beside `"language_info": {"name": "scala"}`.
- Right: the blank is `// YOUR CODE HERE`, since NOTES.md says that it's in the notebook's language.
- Seen: `# YOUR CODE HERE`, and a starter that's commented out with `//` is refused, with exit code 1.
  With `python` for `scala` the blank has no `...`, so a function that's all solution doesn't parse.

**11. Minor: some of Colab's links to cells are taken for broken.** One is `#scrollTo=AAA`, where the
cell has `AAA` as its `metadata.id` and also a different `id`, as it does once Jupyter has upgraded a
Colab notebook. Another is `#scrollTo=AAA&line=1&uniqifier=1`.
- Right: no report if the cell stays, and plain text if it's removed.
- Seen: either way it stays a link, and is reported as leading nowhere even in the original.

### For the owner to decide
I saw each of these, with exit code 0 and no report unless it says otherwise.
- **More labeled markers publish the solution.** `# Q1: Begin Solution (5 points)`,
  `**Begin solution (part a)**`, `# BEGIN Q1 SOLUTION` and `# BeginSolutionPartA`, each with its END,
  mark nothing. NOTES.md allows that, but README.md says that a marker "on a line with other words is
  reported". Nor do the tags `solution-1`, `solution;hint` and `solution，hint`. Should they be refused?
- **Other tools' marks publish it too:** nbgrader's `"solution": true` in a cell's metadata and its
  `### BEGIN HIDDEN TESTS`, and Otter's `x = 42 # SOLUTION`.
- **Python's blank can be a syntax error.** A solution that's one entry of a dict, one step of a
  chain such as `.groupby("a")`, or an `elif` above an `else`, becomes `...`. The learner's cell then
  doesn't parse, though it would with a comment there.
- **If the instructor edition can't be saved, the learner edition isn't tried.** The exit code is 3,
  but only the instructor's file is named. An old learner edition stays, which could hold a solution
  that's been marked since. Should it be named, as it is for a refused notebook?
- **A widget in a `keep-output` cell has nothing to show,** since its saved state is always removed.
