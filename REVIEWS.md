# Reviews

## 2027-01-07, at 6f3f032
Two bugs, both minor: neither gives a wrong probability or loses data. The examples use README.md's records.csv, demo and new.csv.

### Bugs
1. **`run` can make a folder that no other command will open.**

       mkdir exp && ln -s ../records.csv exp/records.csv
       crossfit run exp/records.csv exp -- sed 1s/x/score/
       crossfit rerun exp

   - Right answer: the rerun works. NOTES.md allows an identical records.csv in the folder, README.md says that the folder holds a copy of the records, and SPEC.md says that a failed fold can be rerun. Refusing the folder before any scoring would be fair too.
   - Seen: `run` scores every fold, and leaves records.csv as a link. Then `rerun`, `remap`, `compare` and `apply` all exit with 2 and "exp/records.csv: access is denied", after advice to edit package.stet. So a fold that failed can't be rerun, until the link is replaced by a copy by hand.
2. **`apply` hangs for good if its scores come down a pipe from something that uses the same folder.**

       { sleep 1; crossfit compare demo >&2; cat new.csv; } | crossfit apply demo /dev/stdin
       (sleep 1; crossfit apply demo new.csv) | sed 1s/probability/score/ | crossfit apply demo /dev/stdin

   - Right answer: both print two probabilities and end, as the second does without its `sleep`. The commands are meant to take turns. NOTES.md says that `apply` reads its file in its turn, but not that a turn may never end.
   - Seen: neither ends (stopped after 25 s and 5 s), and the command on the left says after 10 s that it's waiting for the lock. A source that's merely slow holds everyone up too: behind `(sleep 6; cat new.csv) | crossfit apply demo /dev/stdin`, another `apply` took 5.7 s.

### For the owner to decide
These follow README.md and NOTES.md, but could hurt a user.
- **Should a rerun that fails delete good scores?** With the command `sh score.sh`, `crossfit rerun FOLDER 1 2 3 4 5` from the wrong directory deleted all five folds' scores and left "calibrated 0 of 1000 records". A `--timeout` that's too short deletes them too. Nothing is then left to check the next rerun against.
- **Should a rerun of a missing fold check that the model is the same?** Fold 2 failed, and the script was mended so that it also divided its scores by 1,000. The rerun exited with 0 and no warning. Record r998 got 0.063346, where the unchanged model gives 0.944768.
- **Should `platt` warn when it's nearly flat?** With r998's score changed to 999999999, `apply` gives 0.513515 and 0.513516 for the scores 250 and 900, in place of 0.225947 and 0.900132. Neither `run` nor `apply` warns.
- **Should saved scores have a checksum?** With one score in a fold-N.csv changed from 2 to 50000, the same two rows get 0.408279 and 0.677607, with no warning.
- NOTES.md's open question stands. With the same score of 900, the ids r1, r2 and zz got 0.908505, 0.902168 and 0.900132, with a warning.

### Tried, and found right
- About 4,400 generated runs of 2 to 150 records, against separate models of the three maps in 60 digits or exact fractions. They had ties, rare and separated labels, scores from 1e-300 to 1.7e308, and ids with quotes, commas, line breaks and byte-order marks. calibrated.csv, the reliability table, `compare` and `apply` all agreed to a millionth.
- 200 runs and remaps with a kill at a random time, of which 154 were cut short. None left stale results, and each was finished with the same calibrated.csv as an unbroken run.
- Reruns stopped by SIGINT, SIGTERM, SIGHUP and SIGKILL, and one suspended past its timeout; 24 commands at once on one folder; 1,000 children at once, and too few file descriptors; and children that hang, linger or can't start.
- Input from pipes and links, a run inside another's folder, a fold file cut short, CRLF, bad quoting, and names that aren't UTF-8.
- A million records under `platt`, in ten shapes. Most took 2 to 6.5 s. Separated labels took 10 s, and ten scores of 1.7e308 took 32 s, where README.md says 2 to 5 s. Applying a million scores took under 3 s.

## 2027-01-07, second review, at d616bd1
One new bug, which loses scores and can leave wrong probabilities. The code hasn't changed since the review above, so its findings stand. The examples use README.md's records.csv.

### Bug
1. **A run that's still scoring writes into, and deletes from, a newer run that has taken its folder's name.** An analyst starts a slow run in the background, sees a mistake, removes or renames the folder, and starts again under the same name.

   It deletes the new run's scores:

       crossfit run records.csv out -- sh -c 'sleep 3; exit 1' &
       sleep 1; rm -r out
       crossfit run records.csv out -- sed 1s/x/score/; wait

   It replaces the new run's results, with no warning:

       K=000102030405060708090a0b0c0d0e0f
       crossfit run records.csv exp --key $K -- sh -c 'sleep 3; sed 1s/x/score/' &
       sleep 1; mv exp exp.old
       crossfit run records.csv exp --key $K --map isotonic -- sed 1s/x/score/; wait

   - Right answer: the second run's folder keeps its own scores and results. The first run may finish in the folder that it started in, or stop with an error. NOTES.md says that commands on one folder take turns, and that a folder never holds results from any map but its saved one (rule 10).
   - Seen in the first: the second run prints "calibrated 1000 of 1000 records" and exits with 0. Two seconds later all five of its fold-N.csv are gone, and its calibrated.csv marks every record missing.
   - Seen in the second: both runs exit with 0. exp/run.json says `isotonic`, but exp/calibrated.csv is byte for byte that of `platt`. Record r998 went from 0.997382 to 0.896434. exp.old gets no scores.
   - Two models' scores can be mixed too. With the same key, the second run's model divided its scores by 1,000, and was slow on fold 2. The first run's scores were saved for that fold, and the second's own were thrown away. Both exited with 1, but a plain `rerun` then exited with 0. `apply` gave 0.462957 and 0.463193 for the scores 0.25 and 0.9, with no warning, in place of 0.256081 and 0.850716.
   - A link does the same, with no folder removed. During a `crossfit rerun latest 2` that went on to fail, `ln -sfn two latest` moved the link from the run `one` to the run `two`. The rerun deleted two/fold-2.csv and both of that run's results.

### For the owner to decide
These follow README.md and NOTES.md, or aren't covered there, but could hurt a user.
- **Should the run's folder be as private as the records?** From records with mode 600, under umask 022, `run` made a folder in which anyone can read the copy of the records, and every id and label in calibrated.csv. Only the logs have mode 600.
- **Should `logit` say when it has held most scores at its limits?** With 2,000 scores around 1e-10 that do rise with their labels, every fold was flat, and the warning said that the "scores don't rise with their labels". The log loss was 0.694, against 0.480 for `isotonic`.
- **Should a child's output have a limit?** With `yes` as the command, standing for a model that's stuck printing, 2 folds took 3.6 GB in the 2 s before `--timeout` stopped them. By default there's no timeout.
- **Should a command be able to leave a helper running, or ask for a password?** A fold that printed all its scores and left a detached process failed, as NOTES.md says, so a command that always starts one can never succeed. One that reads the terminal fails too, which isn't documented.
- **Should a timeout let the command clean up?** A script's trap on SIGTERM never ran, so it couldn't remove its files or cancel a remote job.

### Seen, and not counted
- If standard output is a full disk, `run`, `compare` and `apply` say so and exit with 101, where README.md gives 2 for a file error.
- Records whose other columns share a name are refused, with a clear message, though `apply` allows that in its file.
- A new folder named as `x/y/../z`, where x/y doesn't exist, is refused with "access is denied".
- With every score a small multiple of 5e-324, `platt` was off by up to 0.006. No real model gives such scores.

### Tried, and found right
- `platt` on 200,000 to a million records, against a separate fit of one fold, in 11 shapes: odds over hundreds of orders of magnitude, scores piled at 0 and 1, far stand-ins for "unknown", rare labels and timestamps. All agreed to a millionth.
- Size: a million records of 103 columns (7 s, 2.8 GB), a million in 100 folds (35 s), 2,000 records in 2,000 folds (3 s), and a million bins.
- Arguments: options and `--` inside the scoring command, the edges of the numeric options, and folders with odd names or reached through a link.
- 25 spellings of a score, ids with control characters, unnamed columns, and seven kinds of damage to run.json.
- A remap of a folder copied with hard links, and reruns with symbolic links in place of its files. Nothing outside the folder was changed.
- Running under `nohup`, with SIGCHLD ignored, and with standard error full or closed early. Children get the environment and no stray descriptors. They may leave their input unread, print through a helper, use Python's multiprocessing, or call `apply` on another folder.
- Not tried: a second user, a read-only folder, or a full disk under the folder.
