# Notes

## Open questions
- **When does an include become a job of its own?** Read word for word, SPEC.md makes it one as soon as it clashes with any combination. Then `os: linux, coverage: true` would be an extra job whenever the matrix has a second system. So, as in GitHub Actions, it becomes a job only if it fits no combination that the exclusions left.
- **What do the files look like?** SPEC.md gives no format, so they're JSON with comments.

## Rules that must always hold
1. Every combination of my axes runs, once, unless I excluded it.
2. A combination that I excluded doesn't run, unless an include of mine asks for it again as a job of its own.
3. An include never changes the axis values of a combination.
4. No include is lost. It adds its extra keys to every combination that it fits, and if it fits none, it's a job of its own.
5. What a job says about where its values came from is true.
6. A cycle of imports is refused, and I'm told just the files that form it.
7. No file outside my project folder is read.
