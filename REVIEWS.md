# Reviews

## 2027-01-07, after defaults (0f2da64)
No wrong answer, panic or read outside the folder was found. There are two minor bugs.

### What was tried
All of it went through the Rust caller, with a release build and real files.
- 20,000 generated projects with imports, variants, exclusions, includes and defaults, against a new model written for this review. Half were accepted, and their explanations matched line for line. The rest were refused for the right kind of reason.
- About 65 odd files: defaults of each wrong type, repeated keys, numbers such as `3.10` and `1e999`, half surrogates, values that look like comments or explanations, a byte order mark, CR line ends, deep nesting and a file cut short.
- Links that leave the folder, come back or loop, a named pipe, a folder as an import, and a project folder that's itself a link.
- 100,000 jobs, 100,000 defaults and 10,000 variants, and other large shapes, timed with and without their defaults.

### Bugs
1. **Defaults take minutes when many variants import one another in a chain.** It takes about a thousand of them to matter, so it's only likely in a generated project.
   - Input: 1,500 releases, each a variant that builds on the one before. m.json is `{"variants": ["v0", …, "v1499"], "axes": {"os": ["linux"]}}`. File v7 is `{"import": ["v6"], "include": [{"os": "bsd", "rel": 7}], "defaults": {"timeout": 7}}`, and so on, with no import in v0.
   - Right: 3,000 jobs in a few seconds. Without the `defaults` parts it takes under a second, they add one key to each job, and README.md gives about a second for 10,000 variants.
   - Seen: 3,000 jobs after 104 seconds, and 108 on a second run. 1,000 variants took 11 to 17 seconds, 500 took 0.9 and 100 took 0.02. The caller can't time the call out.
2. **A refusal says that comments aren't allowed, though they are.**
   - Input: `{"include":[{"o":1}]} /* open`, or any stray slash, as in `{"axes":{"os":["a"/"b"]}}`.
   - Right: a refusal for an unclosed comment or a syntax error, since README.md says that a file may have comments.
   - Seen: `m.json: must be JSON, which doesn't allow comments, but has a '/' at byte 22`, and byte 18 for the second. The file is rightly refused, and the position is right.

### For the owner to decide
These follow the rules in NOTES.md or README.md, but could hurt a user, and none gives a warning. Here linux.json is `{"axes": {"os": ["linux"]}, "defaults": {"timeout": 30}}`, and win.json is `{"axes": {"os": ["windows"]}, "defaults": {"shell": "pwsh", "timeout": 60}}`.
1. **Adding a variant can take a job's timeout away.** `{"variants": ["linux.json"], "include": [{"os": "freebsd"}]}` gives `os=freebsd timeout=30`. List win.json too, and it's `os=freebsd` with no timeout, even if Windows is excluded. That's the harm that the ticket set out to end. See open question 2 in NOTES.md.
2. **A lone variant's defaults reach a shared file's job, even when it's switched off.** `{"variants": ["win.json"], "exclude": [{"os": "windows"}], "include": [{"os": "freebsd"}]}` gives `os=freebsd shell=pwsh timeout=60`. NOTES.md gives that very outcome as the reason against another rule.
3. **A default can complete an excluded combination.** `{"axes": {"os": ["linux"], "cc": ["gcc", "clang"]}, "exclude": [{"os": "linux", "cc": "gcc"}], "include": [{"cc": "gcc", "x": 1}], "defaults": {"os": "linux"}}` runs `cc=gcc x=1 os=linux`, though the include never asked for Linux. The ticket does say that defaults play no part in excluding.
4. **A few jobs can reach the memory limit,** as README.md warns. Take six components with three on/off options each, then an `os` axis of two values and a `component` axis. For each system, exclude an option's `on` in the other components. There should be 96 jobs, but the call stops at 1 GB after 10 seconds.

Three questions that were settled earlier still behave as NOTES.md and README.md say. A misspelled value in an exclusion removes nothing, an include can bring back an excluded value, and a hard link to a file outside the folder is read.
