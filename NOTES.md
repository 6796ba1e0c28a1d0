# Notes

## Open questions about the spec
- **What does the scoring command see?** The spec doesn't say. It gets its own fold's records without their labels, and nothing of the other folds. A model that was trained on the other folds would carry their labels into the scores that their own maps are fitted on. So the model has to be trained beforehand, on other data.
- **Are the other folds calibrated while one is missing?** Yes, on the folds that have scores. Their probabilities then change when the missing fold is rerun, to exactly those of a run in which nothing failed. That is how "a rerun of one fold gives byte-identical output" is read.
- **What if a fold that already has scores is rerun?** If the command gives other scores, the saved ones are kept, so the output stays the same, and the rerun reports it. If the command starts and then fails, the fold becomes missing, as any failed fold does, and its scores are deleted. So `sh model.sh`, rerun from the wrong folder, loses good scores, and the next rerun has nothing to compare with. Keeping them would be safer, but the spec says that a failed child's records are missing.
- **Should a far score be allowed to flatten the curve?** It is, since that's the best logistic fit. Among 1,000 scores between 0 and 1, one positive scored 1e9 puts every other fold's probabilities near 0.5, and there's no warning unless the curve is exactly flat. Heavy-tailed scores, such as odds, do the same. The alternatives are to warn, or to clip or rank the scores before the fit.
- **Should saved scores have a checksum?** They have none. A fold-N.csv that's edited by hand, or copied from another run with the same key, is used without a warning until that fold is rerun.
- **May the command leave a process running?** No. One that's still there 2 s after the command exits is killed, and the fold fails, even if its scores were all printed. So a command that starts a daemon, such as a shared ssh connection, fails until the daemon is started beforehand.
- **Is there a limit on what the command prints?** No, and it's all held in memory. A command that prints without end can fill the memory in seconds, and so end the other folds too. A limit would have to allow for any extra columns.

## Rules that must always hold
1. No record is calibrated by a map that was fitted on its own fold.
2. Within a fold, a higher score never gets a lower probability, and every probability is between 0 and 1.
3. If a fold's command fails, its records are marked missing and never calibrated, whatever the command printed.
4. A record's fold depends only on its id, the run's key and the number of folds, so a rerun never moves it.
5. Rerunning a fold gives, byte for byte, the results of a run in which nothing failed.
6. The reliability table counts each calibrated record once, and no other.
7. A crash never leaves results that disagree with the saved scores, and a new run never overwrites an earlier one.

## Other rules
- A record's fold is SipHash-2-4 of its id's UTF-8 bytes, modulo the number of folds, plus 1. So folds differ in size, and aren't balanced by label.
- The command isn't run for a fold that has no records, and that fold doesn't count as missing.
- Ids are compared exactly, with no trimming, and can't be empty.
- The fit aims at Platt's targets, (n + 1) / (n + 2) for n positives and 1 / (n + 2) for n negatives.
- If the other folds' scores don't rise with their labels, a fold's map is flat. That gives a warning, and the exit code is still 0.
- Probabilities are rounded to six places, so one can be exactly 0 or 1.
- Bins are of equal width, and there are at most a million. Each includes its lower edge, and the last includes 1. An empty bin has a blank mean and rate.
- Results list the records in the order of the input.
- Each fold's scores are saved as soon as it ends. An interrupted command may leave no results, and `rerun` writes them again.
- If the command can't be started at all, the fold keeps any scores that it had, and the exit code is 1.
- If any fold-N.csv is damaged or lacks its last line ending, a rerun is refused before it runs or changes anything.
- To accept new scores for a fold, delete its fold-N.csv and rerun.
- `run` needs a folder that's new or empty, apart from hidden files and an identical records.csv.
- A command waits while another is using the same folder.
