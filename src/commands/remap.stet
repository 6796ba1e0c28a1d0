// `crossfit remap` switches a run's map, and works its results out again from the saved scores.
import /src/logit_range
import /src/maps { MapName }
import /src/result_files
import /src/run_folder { RunFolder }
import /src/saved_scores

// Returns true if every record is now calibrated.
pub fn perform(path: Path, map: MapName) -> Bool {
  claim never uses programs

  var folder = run_folder.open(path)
  switch_map(edit folder, map)
}

fn switch_map(edit folder: RunFolder, map: MapName) -> Bool {
  // Nothing changes until every fold's scores have been read, and found to suit the new map.
  claim before RunFolder.save_map(_, saving) {
    saving == map
      and last saved_scores.read_all returned scored
      and logit_range.allows_saved_scores(map, old folder.dataset.records, scored)
  }

  // The results are written for the new map, once it's saved.
  claim before result_files.write(given) { RunFolder.save_map returned _ and given.run.map == map }
  claim if succeeds {
    last result_files.write returned is_complete and result == is_complete
  }

  claim never uses files except [files.read, RunFolder.save_map, result_files.write]

  logit_range.check_saved_scores(map, folder.dataset.records, saved_scores.read_all(folder))
  folder.save_map(map)
  result_files.write(folder)
}
