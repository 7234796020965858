# Notes

## Open questions
- **Do learners see the outputs of cells that held no solution?** SPEC.md only forbids those of cells that held one. But a later cell's output can give the answer away, as a traceback does when it quotes a solution's lines. So learners get no output unless the instructor tags its cell `keep-output`.
- **Who gets hints and optional sections?** SPEC.md doesn't say. Every edition has them, unless `--without` leaves them out.
- **Does the instructor edition keep its markers?** It does, so that it shows what learners lack, and so that splitting it again can't expose a solution.

## Rules that must always hold
1. A learner never sees text that I marked as a solution, however it's nested and however many cells it spans.
2. A learner never sees the saved output of a cell that held any solution.
3. If I leave a marker unclosed, or cross two, no edition of that notebook is written.
4. The cells that remain keep their identifiers and their order.
5. Nothing that I didn't mark is removed from a cell's text.
6. A link inside a notebook still leads where it did, or else I'm told about it.
7. My own notebooks are never overwritten.
