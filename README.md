# crossfit

Turns a model's raw scores into probabilities, without calibrating any record by a fit that saw it. It splits the records into folds by a keyed hash of their ids, and runs your scoring command once for each fold, in parallel. Each fold is then calibrated by a logistic curve (Platt scaling) that's fitted on the other folds.

## Running it
Build it with `stet release -o out/crossfit`, and put out/ on your PATH. In this example, the "model" just renames the column x to score.

    awk 'BEGIN { print "id,x,label"; for (i = 0; i < 1000; i++) print "r" i "," i "," (rand() < i / 1000) }' > records.csv
    crossfit run records.csv demo --folds 5 -- sed 1s/x/score/
    cat demo/reliability.csv
    crossfit rerun demo      # scores the folds that are missing, if any
    crossfit rerun demo 2    # scores fold 2 again

**The records** are CSV, with a unique `id`, a `label` of 0 or 1, and any other columns.

**The scoring command** gets one fold's records on standard input, as CSV with a header and without `label`. CROSSFIT_FOLD holds the fold's number, from 1. It has to print CSV with the columns `id` and `score`, with one finite score for each record in any order, and exit with 0. Anything else fails the fold. It runs in the current folder, so rerun from where you ran. A rerun runs the command in run.json, so only rerun a folder that you trust.

| Option | Default | |
|-|-|-|
| `--folds N` | 5 | At least 2, and no more than there are records |
| `--bins N` | 10 | The rows of the reliability table |
| `--key HEX` | random | The key from another run, to get the same folds |
| `--jobs N` | 32 | How many folds run at once. It isn't saved, and `rerun` takes it too |
| `--timeout TIME` | none | For each fold, as in `30m`. It isn't saved, and `rerun` takes it too |

| In the run's folder | |
|-|-|
| calibrated.csv | Each record's id, fold, label, score, probability and status. The status is `calibrated`, `missing` if its fold has no scores, or `uncalibrated` if no other fold has any |
| reliability.csv | For each bin of probabilities, its records, positives, mean probability and observed rate |
| run.json, records.csv | The key, the settings and the command, and a copy of the records |
| fold-N.csv, fold-N.log | A fold's raw scores, and the standard error of its latest attempt |

It exits with 0 if every record is calibrated, with 1 if some aren't or a rerun gave other scores than before, and with 2 for bad arguments, bad input or a file error.

## What's proved
These hold for every calculation that finishes.
- A record's probability doesn't depend on its own label, or on any other label or score in its fold.
- Within a fold, a higher score never gets a lower probability, even with rounding. Every probability is between 0 and 1.
- A child's scores are accepted only if it exited with 0 and scored every record of its fold. After a failed attempt nothing is saved, and the fold's earlier scores are removed. Scores are only saved for a fold that was just found to have none.
- The records marked missing are exactly those of the folds with no scores. The rest are calibrated, provided that another fold has scores.
- A record's fold is worked out from only its id, the key and the number of folds.
- The reliability table's counts add up to the number of calibrated records, and the bin that's chosen for a probability has edges that contain it.

## What's only tested
- That the fit is the best curve that doesn't decrease. It's compared with a slow model, and with a million records whose true probabilities are known, which take about 4 s and 260 MB.
- That a rerun gives byte-identical results. A rerun also checks at run time that a fold's new scores equal its saved ones, and that records.csv hasn't changed.
- That folds follow SipHash-2-4, and that the children run in parallel and see no labels.
- Reading and writing the files, and the table's positives, means and rates.
- That a run can be finished after a kill, a power cut or a disk failure, with no stale results meanwhile, and that two commands on one folder take turns.
