// `crossfit compare` prints how well the raw scores and each map predict a run's labels.
import /src/comparison
import /src/run_folder
import /src/saved_scores

// Returns true if every record is counted.
pub fn perform(path: Path) -> Bool {
  claim never uses files except [files.read, run_folder.open]
  claim never uses programs

  folder = run_folder.open(path)
  found = comparison.compare(folder.dataset.records, saved_scores.read_all(folder))
  Console.print(found.to_csv().trim_end())
  found.counted == folder.dataset.records.size
}
