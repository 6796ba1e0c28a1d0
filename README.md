# crossfit

Turns a model's raw scores into probabilities, without calibrating any record by a fit that saw it. It splits the records into folds by a keyed hash of their ids, and runs your scoring command once for each fold, in parallel. Each fold is then calibrated by a map that's fitted on the other folds: a logistic curve (Platt scaling), or one of two others.

## Running it
Build it with `stet release -o out/crossfit`, and put out/ on your PATH. In this example, the "model" just renames the column x to score.

    awk 'BEGIN { print "id,x,label"; for (i = 0; i < 1000; i++) print "r" i "," i "," (rand() < i / 1000) }' > records.csv
    crossfit run records.csv demo --folds 5 -- sed 1s/x/score/
    cat demo/reliability.csv
    crossfit rerun demo            # scores the folds that are missing, if any
    crossfit rerun demo 2          # scores fold 2 again
    crossfit compare demo          # prints each map's log loss and Brier score
    crossfit remap demo isotonic   # switches the map, without scoring again
    printf 'id,score\nn1,250\nn2,900\n' > new.csv
    crossfit apply demo new.csv    # prints a probability for each new score

**The records** are CSV, with a unique `id`, a `label` of 0 or 1, and any other columns.

**The scoring command** gets one fold's records on standard input, as CSV with a header and without `label`. CROSSFIT_FOLD holds the fold's number, from 1. It has to print CSV with the columns `id` and `score`, with one finite score for each record in any order, and exit with 0. Anything else fails the fold. It runs in the current folder, so rerun from where you ran. A rerun runs the command in run.json, so only rerun a folder that you trust.

| Option | Default | |
|-|-|-|
| `--folds N` | 5 | At least 2, and no more than there are records |
| `--bins N` | 10 | The rows of the reliability table |
| `--map NAME` | platt | `platt`, `logit` or `isotonic`. It's saved, and `rerun` uses it |
| `--key HEX` | random | The key from another run, to get the same folds |
| `--jobs N` | 32 | How many folds run at once. It isn't saved, and `rerun` takes it too |
| `--timeout TIME` | none | For each fold, as in `30m`. It isn't saved, and `rerun` takes it too |

| In the run's folder | |
|-|-|
| calibrated.csv | Each record's id, fold, label, raw score, probability and status. The status is `calibrated`, `missing` if its fold has no scores, or `uncalibrated` if no other fold has any |
| reliability.csv | For each bin of probabilities, its records, positives, mean probability and observed rate |
| run.json, records.csv | The key, the map, the other settings and the command, and a copy of the records |
| fold-N.csv, fold-N.log | A fold's raw scores, and the standard error of its latest attempt |

`run` needs a folder that's new or empty, though it may hold an identical records.csv that isn't a symbolic link. Commands on one folder take turns. Each keeps to the folder that it opened, even if that's renamed or a link to it is moved, and exits with 2 if it's removed before the work is saved.

If the records' mode doesn't let the group read them, the run's files give the group no access, and the same goes for others. A shell's pipe is usually private, so records that come down one make a private run. What `rerun` and `remap` write follows the mode of the folder's records.csv.

It exits with 0 if every record is calibrated, with 1 if some aren't or a rerun didn't reproduce a fold's saved scores, and with 2 for bad arguments, bad input, a `logit` that can't be used or a file error.

## Choosing a map
| Map | What it fits | Use it for |
|-|-|-|
| `platt` | A logistic curve on the score | Scores like a log-odds or a margin. It can make true probabilities worse |
| `logit` | The same curve on ln(s / (1 − s)), where s is the score, held between 0.000001 and 0.999999 | Scores that are probabilities. It can't be used while any saved score is below 0 or above 1 |
| `isotonic` | The least-squares staircase that never decreases | Scores on any scale, since only their order matters. It needs more records than a curve does |

Under `platt`, a few scores that are far beyond the rest can leave the curve nearly flat, with no warning. So take the logarithm of odds, and don't use a huge number to stand for "unknown".

`logit` can't tell scores below 0.000001 apart, or those above 0.999999, so such scores can give a flat map however well they rank the records. If more than half of the saved scores are beyond those limits, `run`, `rerun`, `remap` and `apply` warn once, as in "7 of 10 scores are held", and suggest `isotonic`.

`crossfit compare FOLDER` runs no command and changes no file. It prints CSV with the header `map,records,log_loss,brier`, and the rows `raw`, `platt`, `logit` and `isotonic`, whichever map is saved. Lower figures are better. It exits with 0 if every record is counted, with 1 if not, and with 2 for a damaged folder.

`crossfit remap FOLDER NAME` saves that map, and rewrites both results from the saved scores. It never runs the scoring command, so missing folds stay missing. It prints, warns and exits as `run` does.

## Calibrating new scores
`crossfit apply FOLDER SCORES` reads CSV with the columns `id` and `score`, and ignores any others. It fits the run's map on the saved scores and labels of all the folds together, and prints CSV with the header `id,probability`, in the order of the file. It runs no command and changes no file. A flat map gives a warning, and the exit code is still 0. It holds no other command up while it waits for its scores, and uses the folder as it is once they've all arrived.

That fit has seen the run's own records. So a row whose id is one of theirs gets the map of the other folds instead, as in calibrated.csv, and a warning counts such rows. Give new things new ids.

It prints nothing on standard output, and exits with 2, if:
- the folder is damaged, or a fold is missing
- the file isn't CSV with both columns, an id is empty or repeated, or a score isn't a finite number
- the map is `logit`, and a saved score or a new one is below 0 or above 1
- an id is one of the run's records, and no other fold has any to fit its map on

## What's proved
These hold under every map, for every calculation that finishes. They're about the values inside the program. The steps on either side are only tested:
- reading the arguments and the files, and choosing the work that a command does
- starting a child for each fold, sending it its records without labels, and collecting its output and exit status
- what's written and printed, such as each number in its right row and column, the warnings and the exit code

**Calibrating**
- **A record's own fold is unseen.** Its probability doesn't depend on its own label, or on any other label or saved score in its fold. crossfit can't tell whether your model was trained on those labels.
- **Order is kept.** Within a fold, a higher saved score never gets a lower probability, even with rounding. Every probability is between 0 and 1. A flat map would meet this too, and so would a wrong one: how well a map fits is only tested.
- **Isotonic uses only the order.** Changing the saved scores in any way that keeps their order and ties changes no isotonic probability in the run's results. Scores that are read as the same float are a tie.
- **`logit`'s range.** `run`, `rerun`, `remap` and `apply` never calibrate with `logit` while a saved score is below 0 or above 1, and nor does `apply` while a new one is. That no results are then left is only tested.
- **Missing records.** The results are worked out after the last child's scores are dealt with, from every fold's saved scores. The records marked missing are exactly those of the folds with no scores. The rest are calibrated, provided that another fold has scores.
- **The reliability table.** Each bin counts exactly the calibrated records between its edges, so each is counted once. Its positives and its sum of probabilities come from those same records. Dividing them to get the mean and the rate is only tested.

**Scoring**
- **Folds.** A record's fold depends only on its id, the key and the number of folds. No two records have the same id, and each is in just one fold. The hash itself, and that a rerun uses the saved key, are only tested.
- **A child's scores** are accepted just when it exited with 0, its output is complete, and that output can be read as scores. There's then one for each record of its fold and no others, and none is filled in.
- **Saved scores.** A child's scores are saved just when its fold has none. If it has some, they're kept, and the child has to reproduce every one for the rerun to succeed. If a child starts and then fails, nothing is saved, and its fold's earlier scores are removed. If it can't be started, they're kept.
- **The order of writes.** Both files of results are removed from the disk before any fold's scores or the saved map change. A new run saves nothing until it has taken the lock and found no run.json. What a crash then leaves on the disk is only tested.
- **Options.** `run` and `rerun` both start their scoring with the run's command, and with their own `--jobs` and `--timeout`. That the scoring keeps to those limits is only tested.

**The folder**
- **One folder.** A command opens its folder once, and reads and changes the run's files only through that open folder, never by a path. Apart from reading its input, it uses a path only to see whether records.csv is a link, and where that leads. What a rename or a removal then does, and that hard links to another run's files are left alone, is only tested.
- **Modes.** The rule that narrows a mode gives no access to the group, or to others, if they can't read the records, and changes nothing else. That each file ends up with that mode, and is never more open on the way, is only tested.
- **Waiting for input.** `run` reads its records, and `apply` its scores, before any folder is locked.

**Using a run**
- **Switching maps** runs no program, and changes nothing until every fold's scores have been read and found to suit the new map. It saves that map with the run's other settings unchanged, and then works out the results as `run` does. That the bytes equal a fresh run's is only tested.
- **Comparing** only locks the folder and reads files, and runs no program. Its figures are only tested.
- **Applying** only locks the folder and reads files, and runs no program. It calibrates nothing while a fold is missing. A new id gets the map that's fitted on all the folds. A row's probability is between 0 and 1, and doesn't depend on the other rows.
- **Applying to the run's own records.** Such a row's probability doesn't depend on any label or saved score in its fold. If the row has the record's saved score, it gets the same probability as in the run's results.

## What's checked at run time
- That a rerun's new scores equal the fold's saved ones, since nothing makes your command repeatable.
- That records.csv hasn't changed since the run began, and that each fold-N.csv has one finite score for each of its records and isn't cut short. A score that was edited by hand isn't noticed until that fold is rerun.

## What's only tested
Besides the parts that are named above:
- That `platt` is the best curve that doesn't decrease. It's compared with a slow model and with known curves, for far scores, rare labels and scores that differ in their last digit.
- That `logit` equals `platt` on the scores' log-odds, and that `isotonic` matches a slow model in exact arithmetic.
- That `--map` is the map that's saved, and that an older folder uses `platt`.
- The speed. A million records in 5 folds take 2 to 5 s and 270 MB with any map, and `compare` takes about 6 s. The time grows with records times folds. Applying such a run to a million scores takes 2 to 3 s and 360 MB, or up to 6 s if they're its own records.
- That a rerun keeps the folds, scores just the ones asked for, and gives byte-identical results. Generated series of reruns, with failures, changed scores and deleted files, are compared with fresh runs.
- That folds follow SipHash-2-4, and that the children run in parallel and see no labels.
- That `run` refuses a records.csv that's a link, and the warning that `logit` holds most scores.
- Reading and writing the files, and that a fold's log holds only its latest attempt.
- That a run or a remap can be finished after a kill, a power cut or a disk failure, with no stale results meanwhile, that `run` refuses a folder with other files in it, that two commands on one folder take turns, and that `apply` doesn't hold the folder while it prints.
