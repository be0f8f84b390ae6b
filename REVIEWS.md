# Reviews

## 2027-01-07, after defaults (0f2da64)
No wrong answer, panic or read outside the folder was found. There are two minor bugs.

### What was tried
All of it went through the Rust caller, with a release build and real files.
- 20,000 generated projects with imports, variants, exclusions, includes and defaults, against a new model written for this review. Half were accepted, and their explanations matched line for line. The rest were refused for the right kind of reason.
- About 65 odd files: defaults of each wrong type, repeated keys, numbers such as `3.10` and `1e999`, half surrogates, values that look like comments or explanations, a byte order mark, CR line ends, deep nesting and a file cut short.
- Links that leave the folder, come back or loop, a named pipe, a folder as an import, and a project folder that's itself a link.
- 100,000 jobs, 100,000 defaults and 10,000 variants, and other large shapes, timed with and without their defaults.

### Bugs
1. **Defaults take minutes when many variants import one another in a chain.** It takes about a thousand of them to matter, so it's only likely in a generated project.
   - Input: 1,500 releases, each a variant that builds on the one before. m.json is `{"variants": ["v0", …, "v1499"], "axes": {"os": ["linux"]}}`. File v7 is `{"import": ["v6"], "include": [{"os": "bsd", "rel": 7}], "defaults": {"timeout": 7}}`, and so on, with no import in v0.
   - Right: 3,000 jobs in a few seconds. Without the `defaults` parts it takes under a second, they add one key to each job, and README.md gives about a second for 10,000 variants.
   - Seen: 3,000 jobs after 104 seconds, and 108 on a second run. 1,000 variants took 11 to 17 seconds, 500 took 0.9 and 100 took 0.02. The caller can't time the call out.
2. **A refusal says that comments aren't allowed, though they are.**
   - Input: `{"include":[{"o":1}]} /* open`, or any stray slash, as in `{"axes":{"os":["a"/"b"]}}`.
   - Right: a refusal for an unclosed comment or a syntax error, since README.md says that a file may have comments.
   - Seen: `m.json: must be JSON, which doesn't allow comments, but has a '/' at byte 22`, and byte 18 for the second. The file is rightly refused, and the position is right.

### For the owner to decide
These follow the rules in NOTES.md or README.md, but could hurt a user, and none gives a warning. Here linux.json is `{"axes": {"os": ["linux"]}, "defaults": {"timeout": 30}}`, and win.json is `{"axes": {"os": ["windows"]}, "defaults": {"shell": "pwsh", "timeout": 60}}`.
1. **Adding a variant can take a job's timeout away.** `{"variants": ["linux.json"], "include": [{"os": "freebsd"}]}` gives `os=freebsd timeout=30`. List win.json too, and it's `os=freebsd` with no timeout, even if Windows is excluded. That's the harm that the ticket set out to end. See open question 2 in NOTES.md.
2. **A lone variant's defaults reach a shared file's job, even when it's switched off.** `{"variants": ["win.json"], "exclude": [{"os": "windows"}], "include": [{"os": "freebsd"}]}` gives `os=freebsd shell=pwsh timeout=60`. NOTES.md gives that very outcome as the reason against another rule.
3. **A default can complete an excluded combination.** `{"axes": {"os": ["linux"], "cc": ["gcc", "clang"]}, "exclude": [{"os": "linux", "cc": "gcc"}], "include": [{"cc": "gcc", "x": 1}], "defaults": {"os": "linux"}}` runs `cc=gcc x=1 os=linux`, though the include never asked for Linux. The ticket does say that defaults play no part in excluding.
4. **A few jobs can reach the memory limit,** as README.md warns. Take six components with three on/off options each, then an `os` axis of two values and a `component` axis. For each system, exclude an option's `on` in the other components. There should be 96 jobs, but the call stops at 1 GB after 10 seconds.

Three questions that were settled earlier still behave as NOTES.md and README.md say. A misspelled value in an exclusion removes nothing, an include can bring back an excluded value, and a hard link to a file outside the folder is read.

## 2027-01-07, a second look (cedf2e6)
The code is the same as in the review above, and its findings are still open. There are three more bugs. No panic or read outside the folder was found, and no wrong job from files that stay as they are during the call.

### What was tried
All of it used a release build and real files, through the Rust caller or one written for this review.
- Changes during a call: switching the project folder's link, rewriting a file, moving a folder, and swapping a file or folder for a pipe or a link that leads outside.
- A runner that stays up: 80,000 calls and 3,000 short-lived threads with no growth in memory or open files, 64 threads at once, 2,000 different memory limits, small stacks, no free file descriptors, and futures that are dropped or moved to another thread.
- 15,000 damaged or cut-short copies of a file with comments and trailing commas, against a reader written for this review. They all agreed.
- 12,000 generated import names among random links. Each of the 4,695 that were accepted led to the file that the system finds, inside the folder. Also odd file names, and 16 good and bad spellings of the project folder.
- Large matrices without defaults: long axes that are mostly excluded, many axes, tables of exclusions and dense imports. Also one project inside another.

### Bugs
1. **A small matrix reaches the memory limit when one late axis rules out most of it.** README.md says that combinations which one later axis rules out don't fill memory, "wherever that axis is", and warns only of two or more late axes together.
   - Input: the axes `a`, `b` and `c` with ten values each, `build` with two, and last `package` with `p0` to `p999`. There are 998 exclusions, `{"package": "p2"}` to `{"package": "p999"}`, as when only two packages need building.
   - Right: 4,000 jobs. With `package` listed first, they take under 0.1 seconds and 17 MB.
   - Seen: `the call was stopped at its limit of memory`, at README.md's 1 GB. With a higher limit, the 4,000 jobs took 21 seconds and 2 GB. It also stops with 100 packages of which one is kept, if the earlier axes make 20,000 combinations.
2. **If the project folder is a link that's switched during a call, an excluded job can run, with no warning.** The switch has to land while the files are being read. Nothing promises a snapshot of files that are being edited, but here neither folder changes, and the answer is right for neither.
   - Input: r1/m.json is `{"import": ["os.json"], "exclude": [{"os": "win10"}]}`, and r1/os.json is `{"axes": {"os": ["linux", "win10"]}}`. r2 is the same with `win11`. Call `expand("current", "m.json")` while `current` is switched atomically between r1 and r2, as a deployment does.
   - Right: just `os=linux`, which both folders give, or else a refusal. See rule 2 in NOTES.md.
   - Seen: `os=win10` or `os=win11` as a second job, in 1,536 of 18,261 calls, with a switch every millisecond. A second run was much the same.
3. **Many options that exclude one another take minutes for a few jobs.** It takes over 100 options to matter, so it's only likely in a generated project.
   - Input: to test one feature at a time, the axes `f0` to `f179` are each `["off", "on"]`, and each pair has an exclusion such as `{"f1": "on", "f0": "on"}`. That's 16,110 exclusions.
   - Right: 181 jobs in seconds. A few lines of Python that prune after each axis list them in a few seconds.
   - Seen: 181 jobs after 148 seconds. 150 options took about a minute, 100 took 13 seconds and 60 took 0.9.

### For the owner to decide
These follow the rules in NOTES.md or README.md, but could hurt a user, and none gives a warning. Here linux.json is `{"axes": {"os": ["linux"], "cc": ["gcc", "clang"]}}`.
1. **An axis in one variant takes a shared include away from all the others.** `{"variants": ["linux.json", "win.json"], "include": [{"timeout": 30}]}` gives every job a timeout. If win.json gains the axis `"timeout": [60]`, the Linux jobs have none, and there's a new job that's only `timeout=30`.
2. **A shared exclusion misses a value that a variant sets by an include.** mac.json is `{"axes": {"os": ["mac"]}, "include": [{"cc": "clang"}]}`. `{"variants": ["linux.json", "mac.json"], "exclude": [{"os": "mac", "cc": "clang"}]}` still runs `os=mac cc=clang`. It's accepted because linux.json has a `cc` axis, though it can never remove anything.
3. **One imported project's defaults replace another's.** m.json imports a/m.json and b/m.json, which each list their own variants and give a default, `"dir": "a"` and `"dir": "b"`. Both files are shared, so the jobs of a's variants run with `dir=b`.
4. **A base file's default beats the top-level file's, if only a variant imports it.** m.json gives 30, and its variant imports a base.json that gives 10. The variant's jobs get 10, though in the ticket's first case, where m.json imports base.json, they get 30.
