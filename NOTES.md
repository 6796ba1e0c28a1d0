# Notes

## Open questions about the spec
None.

## Rules that must always hold
1. Under every map, no record is calibrated by a fit that saw its own fold.
2. Every probability is between 0 and 1, and within a fold a higher score never gets a lower one, under every map.
3. If a fold's command fails, its records are marked missing and never calibrated, whatever the command printed.
4. A record's fold depends only on its id, the run's key and the number of folds, so a rerun never moves it.
5. Rerunning a fold gives, byte for byte, the results of a run in which nothing failed, and `remap` gives those of a fresh run with that map.
6. The reliability table counts each calibrated record once, and no other.
7. Even after a crash, a folder never holds results that disagree with its saved scores or its saved map.
8. An isotonic probability depends only on the order of the scores. Changing them in any way that keeps their order and ties changes no probability.
9. `apply` never runs the scoring command, and changes no file. A row's probability doesn't depend on the other rows of its file.
10. A command never changes another run's files, or takes them for its own. So a new run never overwrites an earlier one.
11. A run's files are closed to the group, or to others, if its records were, even while they're being written.
12. A command that's waiting for its input holds no other command up.

## Other rules
These are the rules that neither SPEC.md nor README.md gives.

### Folds and scores
- A record's fold is SipHash-2-4 of its id's UTF-8 bytes, modulo the number of folds, plus 1. So folds differ in size, and aren't balanced by label.
- The command isn't run for a fold that has no records, and that fold doesn't count as missing.
- Ids are compared exactly, with no trimming, and can't be empty.
- A process that's still there 2 s after the command exits is killed, and the fold fails, even if its scores were all printed.
- There's no limit on what the command prints, and it's all held in memory.
- Each fold's scores are saved as soon as it ends. An interrupted command may leave no results, and `rerun` writes them again.
- If the command can't be started at all, the exit code is 1, even if the fold keeps its scores.

### Maps
- While a fold is missing, the others are calibrated on the folds that have scores. Their probabilities change when it's rerun.
- Every fit aims at Platt's targets, (n + 1) / (n + 2) for n positives and 1 / (n + 2) for n negatives.
- Under `isotonic`, equal scores share one value. A score gets the value of the highest fitted score at or below it, or of the lowest if there's none. An exact half of a millionth is rounded up.
- If the other folds' scores don't rise with their labels, a fold's map is flat. That gives a warning, and the exit code is still 0. An isotonic map is flat if all its rounded values are equal.
- The warning that `logit` holds most scores counts those of all the folds that have any, and not those given to `apply`.
- While a saved score is out of `logit`'s range, `run` and `rerun` still score their folds and keep all the scores, so a `remap` can use them. They then leave no results, and print nothing on standard output. The message names the first such record, in the records' order.

### Results
- Probabilities are rounded to six places, so one can be exactly 0 or 1.
- Bins are of equal width, and there are at most a million. Each includes its lower edge, and the last includes 1. An empty bin has a blank mean and rate.
- Results list the records in the order of the input.

### Comparing
- Every row counts and measures just the records that `platt` would calibrate. A map's row uses the six-place probabilities that it would write, and `raw` uses the scores.
- Log loss is the mean of −ln q, where q is the probability given to the true label, or 0.000001 if that's more. Brier is the mean of (probability − label)². Both are worked out in floats and rounded to six places, so an exact half may go either way.
- Both are blank if no record is counted, and for `raw` and `logit` if any saved score is below 0 or above 1.
- `compare` prints only its table, with no warning about flat maps, held scores or missing folds.

### Applying
- There's a warning if the map of all the folds is flat, even for a file with no rows, and for each flat map that one of the run's records gets.
- A refusal gives the first of these: a damaged folder, a missing fold, the file's first bad line, a saved score that `logit` can't take, a score in the file that it can't take, and an id with no map.
- The file has to be UTF-8, and to name `id` and `score` once each. Other columns may share a name. Spaces around a score are ignored.
- Blank lines are skipped, but count in line numbers. A row that spans lines has the number of its first.

### The folder
- If any fold-N.csv is damaged or lacks its last line ending, `rerun`, `remap`, `compare` and `apply` are refused before they run or change anything.
- Hidden files don't stop `run` from using a folder.
- Even `compare` and `apply` wait their turn. `apply` ends its turn before it prints, so a slow reader holds nobody up.
- `run` and `apply` read all their input before they open the folder, and use whichever folder has that name by then. So `apply` doesn't refuse even an absent folder until its input has ended.
- A command keeps to its folder while it waits its turn too, and so do its logs. After a rename, its messages still give the name that it was given. If the folder is removed, a command that has more to read or write there prints nothing on standard output.

### Links
- A symbolic link in place of one of the run's files isn't followed, so reading or writing that file fails. The exception is an older run's records.csv that leads to another file of the folder, without leaving it on the way.
- If a new run's records.csv is a symbolic link, wherever it leads, `run` says just that and exits with 2, before it reads the records. The records and the folder may be named through links.
- Each attempt's log is a new file, so a copy of the folder that was made with hard links keeps its own logs.

### Modes
- Only the records' mode decides who is shut out, and not their owner, group, ACL or folder. `rerun` and `remap` leave alone the files that they don't write.
- Apart from that, a new file follows the umask, a new log has mode 600, and a file that's replaced keeps its mode. One that has to be closed loses any ACL. The folder itself always follows the umask.
