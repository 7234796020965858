# Notes

## Rules that must always hold
1. A learner never sees text that I marked as a solution, however it's nested and however many cells it spans.
2. A learner never sees the saved output of a cell that held any solution.
3. If I leave a marker unclosed, or cross two, no edition of that notebook is written.
4. The cells that remain keep their identifiers and their order.
5. Nothing that I didn't mark is removed from a cell's text, apart from the syntax of a dead link.
6. A link from one part of a notebook to another still leads where it did, or else I'm told about it. One whose target stays isn't removed.
7. The notebooks that I name on the command line are never overwritten.
8. From a cell that held any solution, learners get no metadata but `id`, `cell_id`, `name`, `tags`, `nbgrader`, `slideshow`, `editable`, `deletable`, `vscode`, `format` and `raw_mimetype`, each unchanged. Every other cell keeps all of its metadata.
9. An instructor edition is never saved in the learners' folder, which includes its subfolders.
10. In a solution's place, learners get only my starter or fixed words.
11. Learners get a starter whole or not at all, and no solution gets more than one starter, blank or answer space in all.
12. An edition has the same contents with `--keep-folders` as without it.
13. No notebook's edition replaces another's from the same run.
14. No notebook with `begin solution` on a line gets an edition, unless that line is a marker or the words are quoted.

## Other rules
Markers and tags
- Markers and the four tags may be in any case, plural, and have white space around them. A tag may have invisible characters there too. A marker's words may be joined, as in `BeginSolution`. `keep-output` has to be exact.
- Signs on a marker's line are decoration, and are removed with it. So the heading `## End (optional)` is a marker, and so is `; // BEGIN SOLUTION`.
- A tag marks its whole cell, even if the cell also has markers. Tags neither open nor close regions.
- Markers count in every type of cell, even inside a code fence or a string of several lines.
- A marker's words on a line with other text refuse the notebook if they're in capitals, or if they name a solution and start a comment. A number counts as other text, as in `SOLUTION1`. Even with no comment sign, a line is refused if its only words are `end solution`, numbers aside.
- The spaces in a `begin solution` that refuses a notebook (see README.md) may be any white space. Code counts too, such as Julia's `begin solution = …`.
- Directly inside one pair of backticks or double quotes, a marker's words are plain text. That doesn't go for quotes that hold other words too, as in `print("now begin solution 2")`, for triple quotes, for words between two quotations, or on a line where it's unclear which quotes are pairs, as when a `|` is between them. A comment or heading with no words but the quoted two refuses the notebook.
- Anything after the `*/`, `-->`, `*)`, `=#` or `|#` that ends a marker's comment refuses the notebook.
- The words of a misremembered marker (see README.md) may be joined, as in `# SolutionStart`, and a number may have a suffix of one or two letters, as in `1a`. Headings and commented-out code count, such as `## Solution (start)` and `# solution.end()`.
- The tag `solution,` is refused like `solution, hint`. A tag such as `hint, optional` marks nothing, and isn't refused.
- Only the first mistake in each notebook is reported.
- A hint or an optional section inside a solution is part of that solution.

Starters
- The markers of an optional section may come between a starter and its solution, but its text may not. Any line of a hint may, even if that hint holds the starter or the solution.
- A starter stays when only its solution is left out. Put both in the section to lose both.
- A Lisp starter's line loses `;;` if it starts with that, and otherwise `;`.
- A cell that's tagged `starter` can't hold any marker, not even a starter's. Two such cells in a row are two starters. So are two of which one is left out.
- A starter's comment sign is that of the magic on its cell's first line as I wrote it, passing over empty lines and markers, or else the notebook's. `--without` doesn't change it.
- A closing sign is only removed from the end of a line, and a line needn't have one. White space outside the signs stays, and an empty line is passed on as it is.
- A cell that's tagged `starter` stays even if learners get only white space in it, since none of its lines is hidden.

Answer spaces
- A solution that begins in a raw cell and reaches no code cell gets nothing. A solution reaches a code cell even if only its END marker is there, or that cell is left out.
- A solution in Markdown counts as left out if all that it has in its first cell is.
- The line above a solution is found in my notebook, so it may be in a hint or a starter that's left out. A line of a raw cell isn't a question.
- In a cell that's tagged `solution`, the answer space isn't indented, even if the cell begins with a marker.
- Two answer spaces in a row have one empty line between them. None is added around a blank in a code fence. They're added before links are repaired, so a dead link's definition counts as a line that isn't empty.
- Code fences are found in the cell as I wrote it. So in a list, a marker has to be indented as far as its item's text to be inside the item's fence.
- A fence's language is the first name after its signs, as in `sql`, `{r, echo=FALSE}` or `rust,ignore`. The short names `py`, `ts`, `rs`, `cs`, `kt`, `hs` and `tex` count there too.

Editions
- Learners get a cell's outputs only if it's tagged `keep-output`, and held no solution or starter.
- Learners get hints and optional sections unless `--without` leaves them out. The instructor always gets them.
- The instructor edition keeps its markers.
- Each outermost solution that has no starter gets one blank, in its first code cell, indented like its first line of code there. One that reaches no code cell goes by README.md's rules for answer spaces, and one in a section that's left out gets nothing. A cell that's tagged `solution` inside a solution is part of it.
- A blank is `...  # YOUR CODE HERE` in Python, or if no language is named. Otherwise it's a comment in the language of the cell's magic or of the notebook, and `#` for an unknown one. A magic that's removed with its solution doesn't count, but one that learners get from a starter does.
- Where the blank is a `//` comment, a line that holds only `/* */` comments, or part of one, isn't a line of code, even if the comment began above the solution. Such comments nest in Rust, Swift, Kotlin and Scala. A solution with no line of code gets its blank at its first line's indentation.
- A cell that loses a hint or an optional section loses its outputs too. Execution counts go with the outputs.
- Learners get no saved widget state, and no attachment that their text doesn't refer to. The rest of the notebook's own metadata is passed on.
- A cell holds a solution even if it has only a marker of one.

Links
- A heading answers to Jupyter's name for it (`#Big-Idea`) and to GitHub's (`#big-idea`, then `#big-idea-1`).
- Any of `</h1>` to `</h6>` closes a heading in HTML. One in a `<script>`, `<style>` or `<textarea>` is no heading, but one in a `<pre>` is, as in a browser. `# <h1>Title</h1>` counts once. In a block of HTML, signs such as `*` are part of the title.
- If an anchor or another heading has the name that a link would be renumbered to, the link gets its heading's name in Jupyter, with any signs percent-encoded. If that's taken too, the link is reported and left alone.
- A link to a removed heading never passes to another with the same title.
- If a dead link's bare words would change its cell's headings or links, as `# Notes` would, the brackets of that cell's dead links become `<span></span>`, which shows nothing.
- A link that names its own notebook, as `lesson.ipynb#notes` or `./lesson.ipynb#notes`, is treated like `#notes`. A bare `#` is always the top.
- A link's path is followed by its names alone, which have to match in case, and `..` cancels the name before it. It starts from the notebook's path as I gave it, and from its real path if that has the same file name. If the real path can't be looked up, I'm told, and the edition is still made.
- A link that led nowhere in the original is reported and left alone. So is a `[words][label]` whose definition is removed, and any link that stops being one because a region held half of it or of a code fence.

Files
- Only version 4 of the notebook format is read, as strict JSON: no NaN, repeated keys or nesting beyond 10,000 levels, and under 1 GiB. Half a surrogate pair becomes U+FFFD.
- JSON that's nested dozens of levels deep stops being indented further.
- A source's line endings become LF. Cells that have no identifier aren't given one.
- Each edition is replaced whole or not at all.
- Nothing is saved if two notebooks have the same file name, or with `--keep-folders` the same path, ignoring case. Nor is anything if an edition would replace one of them. If a link only leads to that notebook once a folder has been made, other editions may still be saved, and the exit code is 2.
- With `--keep-folders`, `..` in a notebook's path cancels the folder before it, so `day1/../index.ipynb` is saved as `index.ipynb`. If there's none to cancel, as in `../day2/plots.ipynb`, nothing is saved and the exit code is 2.
- With `--keep-folders`, nothing is saved and the exit code is 2 if links would bring two editions to one file, or put an instructor edition in `learner/` or in the folder of its own learner edition. Case is ignored there too.
- With `--keep-folders`, a folder link below `learner/` or `instructor/` is followed only if it stays in that folder. Any other counts as a failure to write.
- Nothing is saved through a folder link that leaves the output folder, which counts as a failure to write. Such a link gets a line on standard error even if its edition isn't asked for. If it comes back to the other edition's folder by a second link, that only shows, with exit code 2, once that folder exists.
- An edition isn't saved if its own file is a symbolic link. That counts as a failure to write.
- If several notebooks fail, the exit code is the highest of theirs.
