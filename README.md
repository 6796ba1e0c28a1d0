# crossfit

crossfit turns a model's raw scores into probabilities. You give it labeled records, and a command that scores them. It splits the records into folds by a keyed hash of their ids, and runs your command once for each fold, in parallel. It then calibrates each fold with a map from scores to probabilities that's fitted on the other folds, so no record is calibrated by a fit that saw it.

## A first run
Build it with `stet release -o out/crossfit`, and put out/ on your PATH. This example makes 1,000 records, and its "model" just renames the column x to score. The key is there so that you get the same folds, and you can usually leave it out.

    $ awk 'BEGIN { print "id,x,label"; for (i = 0; i < 1000; i++) print "r" i "," i "," (i * 617 % 1000 < i) }' > records.csv
    $ crossfit run records.csv demo --bins 4 --key 000102030405060708090a0b0c0d0e0f -- sed 1s/x/score/
    calibrated 1000 of 1000 records
    $ head -n 4 demo/calibrated.csv
    id,fold,label,score,probability,status
    r0,3,0,0,0.065946,calibrated
    r1,2,0,1,0.057224,calibrated
    r2,1,0,2,0.067316,calibrated
    $ cat demo/reliability.csv
    from,to,records,positives,mean_probability,observed_rate
    0.000000,0.250000,300,42,0.138845,0.140000
    0.250000,0.500000,207,81,0.371062,0.391304
    0.500000,0.750000,204,125,0.633694,0.612745
    0.750000,1.000000,289,248,0.859886,0.858131

The second file is the reliability table. The probabilities are well calibrated if each row's mean probability is close to its observed rate.

**The records** are CSV, with a unique `id`, a `label` of 0 or 1, and any other columns.

**The scoring command** gets one fold's records on standard input, as CSV with a header and without `label`. It gets nothing of the other folds, so train your model beforehand, on other data. CROSSFIT_FOLD holds the fold's number, from 1. The command has to print CSV with the columns `id` and `score`, with one finite score for each record in any order, and exit with 0. Anything else fails the fold.

| Option | Default | What it sets |
|-|-|-|
| `--folds N` | 5 | The number of folds, which is at least 2, and no more than there are records. |
| `--bins N` | 10 | The number of rows in the reliability table. |
| `--map NAME` | platt | The map, which is `platt`, `logit` or `isotonic`. It's saved, and `rerun` uses it. |
| `--key HEX` | random | The key of the hash. Give another run's key to get the same folds. |
| `--jobs N` | 32 | How many folds run at once. It isn't saved, and `rerun` takes it too. |
| `--timeout TIME` | none | How long each fold may take, as in `30m`. It isn't saved, and `rerun` takes it too. |

crossfit exits with 0 if every record is calibrated, and with 1 if some aren't or a rerun didn't reproduce a fold's saved scores. It exits with 2 for bad arguments, bad input, a `logit` that can't be used or a file error.

## The run's folder
| File | What it holds |
|-|-|
| calibrated.csv | Each record's id, fold, label, raw score, probability and status. The status is `calibrated`, `missing` if its fold has no scores, or `uncalibrated` if no other fold has any. |
| reliability.csv | For each bin of probabilities, its records, positives, mean probability and observed rate. |
| run.json | The key, the command and the other settings. An older run that names no map uses `platt`. |
| records.csv | A copy of the records. |
| fold-N.csv, fold-N.log | A fold's raw scores, and the standard error of its latest attempt. |

`run` needs a folder that's new or empty, though it may hold an identical records.csv that isn't a symbolic link. Commands on one folder take turns. Each keeps to the folder that it opened, even if that's renamed or a link to it is moved, and exits with 2 if it's removed before the work is saved.

If the records' mode doesn't let the group read them, the run's files give the group no access, and the same goes for others. A shell's pipe is usually private, so records that come down one make a private run. What `rerun` and `remap` write follows the mode of the folder's records.csv.

## When a fold fails
A failed fold's records are marked missing, and its log may say why. `crossfit rerun demo` scores the folds that are missing, and `crossfit rerun demo 2` scores fold 2, whether it's missing or not. Both then write the results again. A rerun runs the command in run.json, in the current folder. So rerun from where you ran, and only rerun a folder that you trust.

If a fold already has scores, and the command gives other ones, the saved scores are kept and the rerun says so. To accept new scores, delete the fold's fold-N.csv and rerun. If the command starts and then fails, the fold loses its scores and becomes missing. If it can't be started at all, the fold keeps them.

## Choosing a map
| Map | What it fits | When to use it |
|-|-|-|
| `platt` | A logistic curve on the score (Platt scaling). | Use it for scores like a log-odds or a margin. It can make true probabilities worse. |
| `logit` | The same curve on ln(s / (1 − s)), where s is the score, held between 0.000001 and 0.999999. | Use it for scores that are probabilities. It can't be used while any saved score is below 0 or above 1. |
| `isotonic` | The least-squares staircase that never decreases. | Use it for scores on any scale, since only their order matters. It needs more records than a curve does. |

`compare` measures the raw scores and each map, whichever one is saved. Lower figures are better. Two rows are blank here, because these scores aren't between 0 and 1.

    $ crossfit compare demo
    map,records,log_loss,brier
    raw,1000,,
    platt,1000,0.495752,0.164202
    logit,1000,,
    isotonic,1000,0.514805,0.170510

It runs no command and changes no file. It exits with 0 if every record is counted, with 1 if not, and with 2 for a damaged folder.

`crossfit remap demo isotonic` saves that map, and rewrites both results from the saved scores. It never runs the scoring command, so missing folds stay missing. It prints, warns and exits as `run` does. If it refuses the map or the folder, it changes nothing.

`logit` can't tell scores below 0.000001 apart, or those above 0.999999, so such scores can give a flat map however well they rank the records. If more than half of the saved scores are beyond those limits, `run`, `rerun`, `remap` and `apply` warn once, as in "7 of 10 scores are held", and suggest `isotonic`.

## Calibrating new scores
`apply` reads CSV with the columns `id` and `score`, and ignores any others. It fits the run's map on the saved scores and labels of all the folds together, and prints a probability for each row, in the order of the file.

    $ printf 'id,score\nn1,250\nn2,900\n' > new.csv
    $ crossfit apply demo new.csv
    id,probability
    n1,0.203020
    n2,0.893873

That fit has seen the run's own records. So a row whose id is one of theirs gets the map of the other folds instead, as in calibrated.csv, and a warning counts such rows. Give new things new ids.

`apply` runs no command and changes no file. A flat map gives a warning, and the exit code is still 0. It holds no other command up while it waits for its scores, and uses the folder as it is once they've all arrived. It prints nothing on standard output, and exits with 2, in these cases:
- The folder is damaged, or a fold is missing.
- The file isn't CSV with both columns, an id is empty or repeated, or a score isn't a finite number.
- The map is `logit`, and a saved score or a new one is below 0 or above 1.
- An id is one of the run's records, and no other fold has any to fit its map on.

## Limits
- crossfit can't tell whether your model was trained on the records' labels.
- A rerun of a missing fold can't tell whether the model has changed. In one trial, dividing its scores by 1,000 took a record from 0.93 to 0.09, with no warning.
- Saved scores have no checksum, so one that was edited by hand isn't noticed until its fold is rerun.
- Under `platt`, a few scores that are far beyond the rest can leave the curve nearly flat, and there's no warning unless it's exactly flat. So take the logarithm of odds, and don't use a huge number to stand for "unknown".
- A scoring command that reads the terminal, as it would to ask for a password, fails its fold.
- A timeout gives the command no time to clean up.
- If standard output can't be written, the exit code is 101.
- These times are typical, and not bounds. A million records in 5 folds take 2 to 5 s and 270 MB with any map, but a million whose scores separate the labels took 9 s under `platt`. The time grows with records times folds. On such a run, `compare` takes about 6 s, and applying it to a million scores takes 2 to 3 s and 360 MB, or about 6 s if they're its own records.

## What's proved
The compiler proves each statement in this list, for every input on which the calculation finishes. They're about the values inside the program and the order of its steps, and not about the text that it reads and writes.

**Calibrating**
- Under every map, a record's probability doesn't depend on its own label, or on any other label or saved score in its fold.
- Under every map, a higher saved score never gets a lower probability within a fold, even with rounding. Every probability is between 0 and 1.
- Changing the saved scores in any way that keeps their order and ties changes no isotonic probability in the run's results. Scores that are read as the same float are a tie.
- `run`, `rerun`, `remap` and `apply` never calibrate with `logit` while a saved score is below 0 or above 1, and nor does `apply` while a new one is.
- The results are worked out from every fold's saved scores, after the last attempt to score a fold has been dealt with. The records marked missing are exactly those of the folds with no scores. The rest are calibrated, provided that another fold has scores.
- Each bin of the reliability table counts exactly the calibrated records between its edges, so each is counted once. Its positives and its sum of probabilities come from those same records.

**Scoring**
- A record's fold depends only on its id, the key and the number of folds. No two records have the same id, and each is in just one fold.
- The command's scores are accepted just when it exited with 0, its output is complete, and that output can be read as scores. There's then one for each record of its fold and no others.
- Accepted scores are saved just when their fold has none. If it has some, they're kept, and the command has to reproduce every one for the rerun to succeed.
- If the command starts and then fails, nothing is saved, and its fold's earlier scores are removed. If it can't be started, they're kept.
- `run` and `rerun` both begin their scoring with the run's command, and with their own `--jobs` and `--timeout`.

**The folder**
- Both files of results are removed before any fold's scores or the saved map change.
- A new run saves nothing until it has locked its folder and found no run.json there.
- A command opens its folder once, and reaches files only through that open folder, never by a path. This leaves out the steps that read records or new scores, look for a link at records.csv, narrow an existing file's mode and start the scoring command.
- The rule that narrows a mode gives no access to the group, or to others, if they can't read the records, and changes nothing else.
- `run` reads its records, and `apply` its scores, before any folder is locked.

**Using a run**
- `remap` runs no program, and changes nothing until every fold's scores have been read and found to suit the new map. It saves that map with the run's other settings unchanged, and then works out the results as `run` does.
- `compare` and `apply` lock the folder and read files, but change no file and run no program.
- `apply` calibrates nothing while a fold is missing. A new id gets the map that's fitted on all the folds. A row's probability is between 0 and 1, and doesn't depend on the other rows.
- If a row given to `apply` is one of the run's records, its probability doesn't depend on any label or saved score in that record's fold. If the row has the record's saved score, it gets the same probability as in the run's results.

## What's checked at run time
Nothing can be proved about your command, or about files that other programs can edit. So crossfit checks these each time:
- A rerun's new scores equal the fold's saved ones.
- records.csv hasn't changed since the run began.
- Each fold-N.csv has one finite score for each of its records, and isn't cut short.

## What's only tested
Tests check each statement in this list on chosen or generated cases. None of them is proved.

**The figures**
- Each map fits well, which the proofs don't say, since a flat map or a wrong one would meet them too. `platt` is the best logistic curve that doesn't decrease. It's compared with a slow model and with known curves, for far scores, rare labels and scores that differ in their last digit.
- `logit` equals `platt` on the scores' log-odds, and `isotonic` matches a slow model in exact arithmetic.
- The reliability table's means and rates are right, and so are the figures from `compare`.
- Folds follow SipHash-2-4.

**Reading and writing**
- The arguments and the files are read correctly, and each command does the work that it's asked for. `--map` is the map that's saved, and an older folder uses `platt`.
- Each number is written in its right row and column, and the warnings, the refusals and the exit codes are as described above.
- A `logit` run that's refused leaves no results.

**Scoring**
- The command is started once for each fold, in parallel, and gets that fold's records without their labels. Its output and its exit status are collected, and its log holds only its latest attempt.
- The scoring keeps to `--jobs` and `--timeout`.
- A rerun uses the saved key, scores just the folds that are asked for, and gives the same bytes as a run in which nothing failed. Generated series of reruns, with failures, changed scores and deleted files, are compared with fresh runs.
- `remap` gives the same bytes as a fresh run with that map.

**The folder**
- A run or a remap can be finished after a kill, a power cut or a disk failure, and there are no stale results meanwhile.
- `run` refuses a folder that has other files in it, or whose records.csv is a link.
- Two commands on one folder take turns, and `apply` doesn't hold the folder while it prints.
- A command finishes in its own folder if that's renamed, and stops if it's removed. It leaves alone any file that's shared with another run by a hard link.
- Each file ends up with the mode that the records call for, and is never more open on the way.
