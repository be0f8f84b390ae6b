# Notes

## Rules that must always hold
1. Every combination of my axes runs, once, unless I excluded it. With variants, every combination of every variant runs once in that variant.
2. A combination that I excluded doesn't run, unless an include of mine asks for it again as a job of its own.
3. An include never changes the axis values of a combination.
4. No include is lost. It adds its extra keys to every combination that it fits, and if it fits none, it's a job of its own. The one exception is an include in an own file whose variants are all switched off.
5. What a job says about its variant, and about where its values came from, is true.
6. A cycle of imports, variants or both is refused, and I'm told just the files that form it.
7. The jobs of one call all come from one project folder, and no file outside it is read.
8. Variants never mix. Each value in a variant's combination comes from the shared files or its own files, and only their exclusions can remove it. So a variant's default never reaches another variant's combinations.
9. A default never replaces a value that an axis or an include gave.
10. Defaults never add, remove or reorder jobs.
11. A refusal never gives a reason that's false.

## Other rules
These are the rules that neither SPEC.md nor README.md gives.

### Files
- A value is a string, a number, `true` or `false`, and is compared and returned as its text. So `13` equals `"13"`, and `3.10` isn't `3.1`.
- A part that's `null` counts as left out, and so does an empty list of variants, or `{}` for the defaults. `[]` for the defaults is malformed.
- These make a file malformed: a part that isn't one of the six, a key that's twice in one object, an axis with no values, an entry with no keys, and an escape for half a surrogate pair.
- An exclusion of a value that no file lists is allowed, and removes nothing. So is one whose keys are all axes, but never in the same variant.

### Jobs and their order
- With no axes there are no combinations, so each include is a job. A matrix with no jobs gives an empty list.
- Two equal includes that fit nothing make two jobs, and so do equal combinations in two variants. No exclusion removes a job of its own.
- Variants, axes and an axis's values each count once, in the place where they first appear in the merged files. Among a variant's combinations, the last axis varies fastest.
- After the shared files' jobs of their own come those of each variant's own files, with each file in its first place.
- A combination's keys are its axes, and then its extra keys in the order that they were first added. A job of its own has its keys in the order that they were written. In both, the keys from defaults follow, in the order that they first appear among the defaults that apply to the job.

### Names and links
- The top-level file's name is relative to the project folder. An absolute name is refused, and so is a name that leaves the folder and comes back. The root of the file system can't be a project folder.
- Symbolic links are followed while they stay in the folder. An absolute target has to begin with the folder's real path, or with the caller's name for it. That name means the folder that the call began in, even once it leads elsewhere. A linked file is named by where it really is, and its imports and variants are relative to that place. Two hard links to one file are two files.
- A variant's name is found, confined and refused as an import's is, and in the same words. So a missing variant is "imported by" the file that lists it, and a cycle through variants is a "cycle of imports".

### Refusals and explanations
- Only the first problem is reported. The order is: a file that's missing or malformed, a cycle, a variant that's also shared, an own file that lists variants, and an exclusion. The variants that an own file lists are read too, so they can be missing or close a cycle. Of several cycles, one is named.
- A repeated key is refused with the key and the way to its object, such as `include[1]`. Of several, an outer one is named first. A comment that isn't closed and a stray `/` are refused with a line and a column, which count characters from 1. So are other syntax errors after the first line. On the first line, those give a byte, counted from 0.
- `explain` writes a key, a value or a file's name as a JSON string if it's empty, or has a space of any kind, an `=`, a quote or a character that's unsafe to print. Those that are unsafe are escaped, so none can add a line or disturb a terminal.
- A refusal's text is one line. It quotes names as `explain` does, and escapes what's unsafe in the reason that a file is malformed. A `Problem`'s fields aren't escaped, but for the quoted names in the reason for a repeated key.
