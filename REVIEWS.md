# Reviews

## 2027-01-07, at 6f3f032
Two bugs, both minor: neither gives a wrong probability or loses data. The examples use README.md's records.csv, demo and new.csv.

### Bugs
1. **`run` can make a folder that no other command will open.**

       mkdir exp && ln -s ../records.csv exp/records.csv
       crossfit run exp/records.csv exp -- sed 1s/x/score/
       crossfit rerun exp

   - Right answer: the rerun works. NOTES.md allows an identical records.csv in the folder, README.md says that the folder holds a copy of the records, and SPEC.md says that a failed fold can be rerun. Refusing the folder before any scoring would be fair too.
   - Seen: `run` scores every fold, and leaves records.csv as a link. Then `rerun`, `remap`, `compare` and `apply` all exit with 2 and "exp/records.csv: access is denied", after advice to edit package.stet. So a fold that failed can't be rerun, until the link is replaced by a copy by hand.
2. **`apply` hangs for good if its scores come down a pipe from something that uses the same folder.**

       { sleep 1; crossfit compare demo >&2; cat new.csv; } | crossfit apply demo /dev/stdin
       (sleep 1; crossfit apply demo new.csv) | sed 1s/probability/score/ | crossfit apply demo /dev/stdin

   - Right answer: both print two probabilities and end, as the second does without its `sleep`. The commands are meant to take turns. NOTES.md says that `apply` reads its file in its turn, but not that a turn may never end.
   - Seen: neither ends (stopped after 25 s and 5 s), and the command on the left says after 10 s that it's waiting for the lock. A source that's merely slow holds everyone up too: behind `(sleep 6; cat new.csv) | crossfit apply demo /dev/stdin`, another `apply` took 5.7 s.

### For the owner to decide
These follow README.md and NOTES.md, but could hurt a user.
- **Should a rerun that fails delete good scores?** With the command `sh score.sh`, `crossfit rerun FOLDER 1 2 3 4 5` from the wrong directory deleted all five folds' scores and left "calibrated 0 of 1000 records". A `--timeout` that's too short deletes them too. Nothing is then left to check the next rerun against.
- **Should a rerun of a missing fold check that the model is the same?** Fold 2 failed, and the script was mended so that it also divided its scores by 1,000. The rerun exited with 0 and no warning. Record r998 got 0.063346, where the unchanged model gives 0.944768.
- **Should `platt` warn when it's nearly flat?** With r998's score changed to 999999999, `apply` gives 0.513515 and 0.513516 for the scores 250 and 900, in place of 0.225947 and 0.900132. Neither `run` nor `apply` warns.
- **Should saved scores have a checksum?** With one score in a fold-N.csv changed from 2 to 50000, the same two rows get 0.408279 and 0.677607, with no warning.
- NOTES.md's open question stands. With the same score of 900, the ids r1, r2 and zz got 0.908505, 0.902168 and 0.900132, with a warning.

### Tried, and found right
- About 4,400 generated runs of 2 to 150 records, against separate models of the three maps in 60 digits or exact fractions. They had ties, rare and separated labels, scores from 1e-300 to 1.7e308, and ids with quotes, commas, line breaks and byte-order marks. calibrated.csv, the reliability table, `compare` and `apply` all agreed to a millionth.
- 200 runs and remaps with a kill at a random time, of which 154 were cut short. None left stale results, and each was finished with the same calibrated.csv as an unbroken run.
- Reruns stopped by SIGINT, SIGTERM, SIGHUP and SIGKILL, and one suspended past its timeout; 24 commands at once on one folder; 1,000 children at once, and too few file descriptors; and children that hang, linger or can't start.
- Input from pipes and links, a run inside another's folder, a fold file cut short, CRLF, bad quoting, and names that aren't UTF-8.
- A million records under `platt`, in ten shapes. Most took 2 to 6.5 s. Separated labels took 10 s, and ten scores of 1.7e308 took 32 s, where README.md says 2 to 5 s. Applying a million scores took under 3 s.
