# Reviews

## 2027-01-08, of commit 7a8c093
I read all the code but the tests, and ran the built program on:
- About 100 small notebooks: near misses of markers, text that resembles one, starters, magics,
  answer spaces, attachments, headings, links, unusual JSON numbers and a file that's cut short.
- About 100 command lines, with and without `--keep-folders`: odd names, folders and pipes as
  notebooks, symbolic links, an output folder inside the workshop, and six runs at once. No given
  notebook was overwritten, and no instructor edition was saved in learner/.
- 12,000 notebooks of random Markdown signs around regions. None panicked or leaked a solution.
- Ten large notebooks of different shapes, up to 55 MB. The slowest took 4 seconds.

There's no notebook viewer on this machine, so what one would show is from my knowledge of Jupyter
and CommonMark. I couldn't try a folder that's mounted twice.

### Bugs, worst first
**1. A solution is published if a label touches the front of both markers.** One code cell:

    def f():
        # ここからBEGIN SOLUTION
        return 42
        # ここまでEND SOLUTION

The labels mean "from here" and "to here", and Japanese and Chinese are written without spaces.
`# 第1题BEGIN SOLUTION` and `# Q1BEGIN SOLUTION`, each with its END, do the same.
- Right: refuse it, with exit code 1. NOTES.md says that a marker's words in capitals on a line with
  other text refuse the notebook, and that a number is other text. It does refuse
  `# BEGIN SOLUTION解答`, `# BEGIN SOLUTION1` and `# ここから BEGIN SOLUTION`.
- Seen: exit code 0, no report, and the learner edition has `return 42`.

**2. Links to a heading that's written in HTML go wrong.** Jupyter gives `<h2>Notes</h2>` the name
`#Notes`, as it does `## Notes`. Each row is three Markdown cells, of which the first is
`[n](#Notes)`.

| Second cell | Third cell | Right | Seen |
|-|-|-|-|
| `<h2>Notes</h2>`, tagged `solution` | `## Notes` | Plain text, and a report | It's kept with no report, and now leads to the third cell |
| `<h2>Notes</h2>` | `## Notes`, tagged `solution` | It's kept, since its target is | It becomes `n`, and is reported as leading to a removed section |
| `<h2>Notes</h2>`, tagged `solution` | None | Plain text, and a report | It stays a link, and is reported as leading nowhere even in the original |

The first breaks rule 6 of NOTES.md, and its "A link to a removed heading never passes to another
with the same title". The second breaks rule 5. A working link to an HTML heading that stays is also
reported as leading nowhere.

**3. A link to its own notebook by way of a folder breaks with no report.** That's how a table of
contents would be written if each day's notebook has a copy. day1/ex.ipynb has three Markdown cells:
`[key](../day1/ex.ipynb#Key) [more](../day1/ex.ipynb#notes-1)`, then the lines `## Key` and
`## Notes` in a cell that's tagged `solution`, then `## Notes`. Run
`nbsplit day1/ex.ipynb --out ed --keep-folders`.
- Right: by rule 6, each link still leads where it did or is reported, as one that's written
  `./ex.ipynb#Key` is. The exception in README.md and the ticket is for links to other files.
- Seen: exit code 0 and no report. Both links are unchanged, and both now lead nowhere.

**4. Some cells that aren't Python get Python's blank.** In a Python notebook, a code cell has the
lines `%%script bash`, `# BEGIN SOLUTION`, `x` and `# END SOLUTION`. `%%shell`, `%%bigquery` and
`%%writefile a.c` do the same.
- Right: a comment, such as `# YOUR CODE HERE`. NOTES.md says that a blank is a comment in the
  language of the cell's magic, and `#` for an unknown one.
- Seen: `...  # YOUR CODE HERE`, which a shell would try to run.

### For the owner to decide
The program keeps to README.md and NOTES.md in each of these, but they could hurt. I saw each one,
with exit code 0 and no report.
- **Other words for a marker publish the solution.** These all mark nothing: `# START OF SOLUTION`,
  `# BEGIN YOUR SOLUTION`, `# SOLUTION BEGINS`, `x = 1 # SOLUTION START`, `\begin{solution}`,
  `# BEGIN ANSWER` and the tag `answer`. Nor does `` `# BEGIN SOLUTION` `` in backticks, alone on a
  line of Markdown. Should they be refused?
- **A solution's picture can reach learners.** If the solution has `![plot][p]`, and
  `[p]: attachment:k.png` is outside it, k.png stays in the learner's file, though nothing shows it.
- **A `keep-output` cell can show a solution's result,** such as the `42` that the cell above worked
  out.
- **A link in learner/ can lead to the solutions.** With `ed/learner/key -> ../instructor`, both
  editions are saved, and a copy of learner/ that follows links has both.
- **Removing a marker's line can change how the Markdown around it looks.** A hint with `---`
  directly below its `<!-- END HINT -->` becomes a heading, and with `--without hints` the task above
  it does. A hint directly below a table becomes a row of it. Should an empty line be left there?
- **Formulas and footnotes aren't understood.** A solution between `% BEGIN SOLUTION` and its END
  inside `$$` gets an answer space whose empty lines cut the formula in two. In
  `[^1]: [key](#Key)`, a link to a removed heading is neither repaired nor reported.
