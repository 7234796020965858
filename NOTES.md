# Notes

## Rules that must always hold
1. A learner never sees text that I marked as a solution, however it's nested and however many cells it spans.
2. From a cell that held any solution, even just a marker of one, a learner gets no saved output, and no metadata but `id`, `cell_id`, `name`, `tags`, `nbgrader`, `slideshow`, `editable`, `deletable`, `vscode`, `format` and `raw_mimetype`, each unchanged. Every other cell keeps all of its metadata.
3. In a solution's place, learners get only my starter, whole or not at all, or fixed words. No solution gets more than one starter, blank or answer space in all.
4. A notebook gets no edition if I leave a marker unclosed or cross two, or if it has `begin solution` on a line that isn't a marker and the words aren't quoted.
5. The cells that remain keep their identifiers and their order.
6. Nothing that I didn't mark is removed from a cell's text, apart from the syntax of a dead link.
7. A link from one part of a notebook to another still leads where it did, or else I'm told about it. It never passes to another heading with the same title, and it isn't removed if its target stays.
8. No edition replaces a notebook that I name on the command line, or another edition from the same run.
9. An instructor edition is never saved in the learners' folder, which includes its subfolders.
10. An edition has the same contents with `--keep-folders` as without it.

## Other rules
These are the ones that neither SPEC.md nor README.md gives.

Markers and tags
- Markers and the four tags may be in any case, plural, and have white space around them. A tag may have invisible characters there too. `keep-output` has to be exact.
- The words of a marker may be joined, as in `BeginSolution`, and so may those of a misremembered one, as in `# SolutionStart`.
- Signs on a marker's line are decoration, and are removed with it. So the heading `## End (optional)` is a marker, and so is `; // BEGIN SOLUTION`. But anything after the `*/`, `-->`, `*)`, `=#` or `|#` that ends its comment refuses the notebook.
- A tag marks its whole cell, even if the cell also has markers. Tags neither open nor close regions.
- Markers and slips count in every type of cell, even inside a code fence or a string of several lines. So Julia's `begin solution = …`, the heading `## Solution (start)` and the commented-out `# solution.end()` all refuse the notebook.
- A marker's words on a line with other text refuse the notebook if they're in capitals, or if they name a solution and start a comment. A number counts as other text, as in `SOLUTION1`. Even with no comment sign, a line is refused if its only words are `end solution`, numbers aside.
- A number in a misremembered marker may have a suffix of one or two letters, as in `1a`.
- A marker's words don't count as quoted in triple quotes, between two quotations, or on a line where it's unclear which quotes are pairs, as when a `|` is between them. A comment or heading with no words but the quoted two refuses the notebook.
- The tag `solution,` is refused like `solution, hint`. A tag such as `hint, optional` marks nothing, and isn't refused.
- A hint, an optional section or a cell that's tagged `solution` is part of any solution that it's inside.
- Only the first mistake in each notebook is reported.

Starters
- Any line of a hint may come between a starter and its solution, even if that hint holds one of the two.
- A starter stays when only its solution is left out. Put both in the section to lose both.
- A cell that's tagged `starter` can't hold any marker, not even a starter's. Two such cells in a row are two starters. So are two of which one is left out.
- A cell that's tagged `starter` stays even if learners get only white space in it, since none of its lines is hidden.
- A starter's comment sign is that of the magic on its cell's first line as I wrote it, passing over empty lines and markers, or else the notebook's. `--without` doesn't change it.
- A Lisp starter's line loses `;;` if it starts with that, and otherwise `;`.
- A closing sign is only removed from the end of a line, and a line needn't have one. White space outside the signs stays, and an empty line is passed on as it is.

Blanks
- Each outermost solution that has no starter gets one blank, in its first code cell. It reaches a code cell even if only its END marker is there, or that cell is left out. One that begins in a raw cell and reaches no code cell gets nothing.
- A solution in a section that's left out gets nothing. One in Markdown counts as left out if all that it has in its first cell is.
- A blank is indented like its solution's first line of code in that cell, or if there's none, like its first line. Where the blank is a `//` comment, a line that holds only `/* */` comments, or part of one, isn't a line of code, even if the comment began above the solution. Such comments nest in Rust, Swift, Kotlin and Scala.
- A blank is `...  # YOUR CODE HERE` in Python, or if no language is named. Otherwise it's a comment in the language of the cell's magic or of the notebook, and `#` for an unknown one. A magic that's removed with its solution doesn't count, but one that learners get from a starter does.
- Code fences are found in the cell as I wrote it. So in a list, a marker has to be indented as far as its item's text to be inside the item's fence.
- A fence's language is the first name after its signs, as in `sql`, `{r, echo=FALSE}` or `rust,ignore`. The short names `py`, `ts`, `rs`, `cs`, `kt`, `hs` and `tex` count there too.

Answer spaces
- The line above a solution is found in my notebook, so it may be in a hint or a starter that's left out.
- In a cell that's tagged `solution`, the answer space isn't indented, even if the cell begins with a marker.
- Two answer spaces in a row have one empty line between them. None is added around a blank in a code fence. They're added before links are repaired, so a dead link's definition counts as a line that isn't empty.

Outputs and attachments
- A cell that loses a hint or an optional section loses its outputs too. Execution counts go with the outputs.
- Learners get no attachment that their text doesn't refer to. They get all of the notebook's own metadata but the saved state of widgets.

Links
- Any of `</h1>` to `</h6>` closes a heading in HTML. One in a `<script>`, `<style>` or `<textarea>` is no heading, but one in a `<pre>` is, as in a browser. `# <h1>Title</h1>` counts once. In a block of HTML, signs such as `*` are part of the title.
- If an anchor or another heading has the name that a link would be renumbered to, the link gets its heading's name in Jupyter, with any signs percent-encoded. If that's taken too, the link is reported and left alone.
- If a dead link's bare words would change its cell's headings or links, as `# Notes` would, the brackets of that cell's dead links become `<span></span>`, which shows nothing.
- A bare `#` is always the top.
- A link's path is followed by its names alone, which have to match in case. It starts from the notebook's path as I gave it, and from its real path if that has the same file name. If the real path can't be looked up, I'm told, and the edition is still made.

Files
- Only version 4 of the notebook format is read, as strict JSON: no NaN, repeated keys or nesting beyond 10,000 levels, and under 1 GiB. Half a surrogate pair becomes U+FFFD.
- JSON that's nested dozens of levels deep stops being indented further.
- A source's line endings become LF. Cells that have no identifier aren't given one.
- Each edition is replaced whole or not at all.
- An edition isn't saved if its own file is a symbolic link, or through a folder link that leaves the output folder. Either counts as a failure to write. Such a folder link gets a line on standard error even if its edition isn't asked for.
- Some links only show once a folder has been made: one that leads through it to a notebook that I gave, or one that leaves the output folder and comes back to the other edition's by a second link. The exit code is still 2, but other editions may be saved.
- If several notebooks fail, the exit code is the highest of theirs.
