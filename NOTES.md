# Notes

## Open questions
- **When does an include become a job of its own?** Read word for word, SPEC.md makes it one as soon as it clashes with any combination. Then `os: linux, coverage: true` would be an extra job whenever the matrix has a second system. So, as in GitHub Actions, it becomes a job only if it fits no combination that the exclusions left.
- **What do the files look like?** SPEC.md gives no format, so they're JSON with comments.
- **Should an include bring back a value that I excluded?** Exclude `os: windows` in the example project, and a fragment's `os: windows, shell: powershell` fits nothing. So it runs as a Windows job with no compiler. The alternative is to drop or refuse an include that fits only excluded combinations.
- **Should an exclusion of a value that no file lists be refused?** It's allowed, so that projects can share a fragment of exclusions. But then `os: windwos` silently lets the Windows jobs run.
- **Is it enough that the runner can await the call, though it blocks?** In a library, Stet reads files on the thread that polls, so the future is ready at its first poll. Reads that really wait would have to be the runner's own, and it would then have to confine them in place of the grant.
- **Should the library limit jobs or time?** It doesn't, and the caller can only limit memory. 140 KB of exclusions over 100,000 jobs took 22 seconds. A build with `--cancelable` would let the caller set a time limit, and may be a third slower.
- **Is a hard link a file inside the folder?** It's taken as one, even if its other name is outside. Two hard links to one file are two files, so its includes apply twice. The alternative is to refuse any file with several links, which some caches and checkouts make.

## Rules that must always hold
1. Every combination of my axes runs, once, unless I excluded it.
2. A combination that I excluded doesn't run, unless an include of mine asks for it again as a job of its own.
3. An include never changes the axis values of a combination.
4. No include is lost. It adds its extra keys to every combination that it fits, and if it fits none, it's a job of its own.
5. What a job says about where its values came from is true.
6. A cycle of imports is refused, and I'm told just the files that form it.
7. No file outside my project folder is read.

## Other rules
- A value is a string, a number, `true` or `false`, and is compared and returned as its text. So `13` equals `"13"`, and `3.10` isn't `3.1`.
- Combinations come first, with the last axis varying fastest. Axes and values are in the order that they first appear in the merged files. Jobs of their own follow, in the order of their includes.
- A combination's keys are its axes, and then its extra keys in the order that they were first added. A job of its own has its keys in the order that they were written.
- A value that's listed twice for an axis counts once, and is credited to the first file that lists it.
- Exclusions and includes apply to the whole merged matrix, whichever file they're in.
- A job of its own has only its include's keys. No other include extends it, no exclusion removes it, and two equal includes make two jobs.
- A part that's `null` counts as left out.
- With no axes there are no combinations, so each include is a job. A matrix with no jobs gives an empty list.
- These are refused: a part that isn't one of the four, a key that's twice in one object, an axis with no values, an entry with no keys, an escape for half a surrogate pair, and an exclusion of a key that isn't an axis. An exclusion of a value that no file lists is allowed, and removes nothing.
- The top-level file's name is relative to the project folder. An absolute name is refused, and so is a name that leaves the folder and comes back. The root of the file system can't be a project folder.
- Symbolic links are followed while they stay in the folder. A linked file is named by where it really is, and its imports are relative to that place.
- Only the first problem is reported. A file that's missing or malformed comes before a cycle, and of several cycles, one is named.
- `explain` writes a key, a value or a file's name as a JSON string if it's empty, or has a space of any kind, an `=`, a quote or a character that's unsafe to print. Those that are unsafe are escaped, so none can add a line or disturb a terminal.
- A refusal's text is one line. It quotes names as `explain` does, and escapes what's unsafe in the reason that a file is malformed. A `Problem`'s fields aren't escaped.
