# Notes

## Open questions about the spec
None.

## Rules that must always hold
1. Under every map, no record is calibrated by a fit that saw its own fold.
2. Under every map, within a fold, a higher score never gets a lower probability, and every probability is between 0 and 1.
3. If a fold's command fails, its records are marked missing and never calibrated, whatever the command printed.
4. A record's fold depends only on its id, the run's key and the number of folds, so a rerun never moves it.
5. Rerunning a fold gives, byte for byte, the results of a run in which nothing failed.
6. The reliability table counts each calibrated record once, and no other.
7. A crash never leaves results that disagree with the saved scores, and a new run never overwrites an earlier one.
8. An isotonic probability depends only on the order of the scores. Changing them in any way that keeps their order and ties changes no probability.
9. After `remap`, the results are byte for byte those of a fresh run with that map.
10. Even after a crash, a folder never holds results from any map but its saved one.
11. `apply` never runs the scoring command, and changes no file.
12. A probability from `apply` is between 0 and 1, and doesn't depend on the other rows of its file.
13. A command never changes another run's files, or takes them for its own.
14. A run's files are closed to the group, or to others, if its records were, even while they're being written.
15. A command that's waiting for its input holds no other command up.

## Other rules
### Folds and scores
- A record's fold is SipHash-2-4 of its id's UTF-8 bytes, modulo the number of folds, plus 1. So folds differ in size, and aren't balanced by label.
- The command isn't run for a fold that has no records, and that fold doesn't count as missing.
- Ids are compared exactly, with no trimming, and can't be empty.
- The command gets its own fold's records without their labels, and nothing of the other folds. So the model has to be trained beforehand, on other data.
- A process that's still there 2 s after the command exits is killed, and the fold fails, even if its scores were all printed.
- There's no limit on what the command prints, and it's all held in memory.
- Each fold's scores are saved as soon as it ends. An interrupted command may leave no results, and `rerun` writes them again.
- If a rerun gives a fold other scores, the saved ones are kept, and the rerun reports it. To accept new scores, delete the fold's fold-N.csv and rerun.
- If the command starts and then fails, the fold becomes missing, and any scores that it had are deleted.
- If the command can't be started at all, the fold keeps any scores that it had, and the exit code is 1.
- Saved scores have no checksum. A fold-N.csv that's edited by hand is used without a warning until that fold is rerun.

### Maps
- A folder whose run.json names no map uses `platt`.
- While a fold is missing, the others are calibrated on the folds that have scores. Their probabilities change when it's rerun.
- Every fit aims at Platt's targets, (n + 1) / (n + 2) for n positives and 1 / (n + 2) for n negatives.
- `platt` is the best logistic curve on the scores, even if one far score leaves it nearly flat. There's no warning unless it's exactly flat.
- Under `isotonic`, equal scores share one value. A score gets the value of the highest fitted score at or below it, or of the lowest if there's none. An exact half of a millionth is rounded up.
- If the other folds' scores don't rise with their labels, a fold's map is flat. That gives a warning, and the exit code is still 0. An isotonic map is flat if all its rounded values are equal.
- The warning that `logit` holds most scores counts just the saved ones, of all the folds that have any, and not those given to `apply`. A score that's exactly at a limit isn't held, and exactly half isn't enough. `compare` never gives it.
- `logit` can't be used while any saved score is below 0 or above 1. `run` and `rerun` then keep all the scores, leave no results, print nothing on standard output, and exit with 2. The message names the first such record, in the records' order.
- A `logit` rerun scores its folds even while a saved score is out of range, and refuses afterwards if one still is. So no scoring is lost, and a `remap` can use all of it.
- Given an unknown name, a damaged folder or a `logit` that can't be used, `remap` exits with 2, and changes nothing.

### Results
- Probabilities are rounded to six places, so one can be exactly 0 or 1.
- Bins are of equal width, and there are at most a million. Each includes its lower edge, and the last includes 1. An empty bin has a blank mean and rate.
- Results list the records in the order of the input.

### Comparing
- Every row counts and measures just the records that `platt` would calibrate. A map's row uses the six-place probabilities that it would write, and `raw` uses the scores.
- Log loss is the mean of −ln q, where q is the probability given to the true label, or 0.000001 if that's more. Brier is the mean of (probability − label)². Both are worked out in floats and rounded to six places, so an exact half may go either way.
- Both are blank if no record is counted, and for `raw` and `logit` if any saved score is below 0 or above 1.
- `compare` prints only its table, with no warning about flat maps or missing folds.

### Applying
- A new id gets the run's saved map, fitted on the saved scores and labels of all the folds together.
- An id that's one of the run's records gets the map of the other folds, as in calibrated.csv, since the map of all the folds has seen its label. A warning counts those rows. If no other fold has records, there's no such map, and the file is refused.
- There's a warning if the map of all the folds is flat, even for a file with no rows, and for each flat map that one of the run's records gets.
- A refusal prints nothing on standard output, and gives the first of these: a damaged folder, a missing fold, the file's first bad line, a saved score that `logit` can't take, a score in the file that it can't take, and an id with no map.
- The file has to be UTF-8, and to name `id` and `score` once each. Other columns may share a name. Spaces around a score are ignored.
- Blank lines are skipped, but count in line numbers. A row that spans lines has the number of its first.

### The folder
- If any fold-N.csv is damaged or lacks its last line ending, `rerun`, `remap`, `compare` and `apply` are refused before they run or change anything.
- `run` needs a folder that's new or empty, apart from hidden files and an identical records.csv. If records.csv is a symbolic link, wherever it leads, `run` says just that and exits with 2, before it reads the records. The records and the folder may be named through links.
- A command keeps to the folder that it opened, logs included, also while it waits its turn. If that's renamed, or a link to it is moved, the command finishes there, though its messages still give the name that it was given. If it's removed, a command that has more to read or write there prints nothing on standard output, and exits with 2.
- A symbolic link in place of one of the run's files isn't followed, so reading or writing that file fails. The exception is an older run's records.csv that leads to another file of the folder, without leaving it on the way.
- If the records' mode doesn't let the group read them, the group gets no access to any file of the run, and the same goes for others. Only the mode counts, even for a pipe, and not the records' owner, group, ACL or folder. `rerun` and `remap` go by the folder's records.csv, and leave alone the files that they don't write.
- Apart from that, a new file follows the umask, a new log has mode 600, and a file that's replaced keeps its mode. One that has to be closed loses any ACL. The folder itself always follows the umask.
- Each attempt's log is a new file, so a copy of the folder that was made with hard links keeps its own logs.
- Every command, even `compare` and `apply`, waits while another is using the same folder. `apply` ends its turn before it prints, so a slow reader holds nobody up.
- `run` and `apply` read all their input before they open the folder, and use whichever folder has that name by then. So `apply` doesn't refuse even an absent folder until its input has ended.
