// Steps that several scenes use. A helper for just one subject is in that subject's file.
import file_details
import io
import server/scenarios { CommandResult, main_host, read_file, write_file }
import /src/maps { MapName }
import ./fixtures { calibrated, reliability_table, thirds, twelve_records }

// Returns the command line of a new run, which the fake model scores. With no `map`, it names none.
pub fn new_run(
  records: Str = "in.csv",
  folder: Str = "out",
  split: Str = thirds,
  map: MapName? = none,
  options: Str = "",
) -> Text {
  map_option = if map is some(name) { "--map {name}" } else { "" }
  "run {records} {folder} {split} {map_option} {options} -- model"
}

// Writes a folder from before there were maps. Fold 2 is missing, and most scores are out of range.
pub fn write_old_folder() {
  write_file("old/fold-1.csv", "id,score\ndiego,1.5\ned,0.25\nflo,3\njo,-3\nlu,-1.5\n")
  write_file("old/fold-3.csv", "id,score\nbob,0.5\nivy,2\n")
  write_file("old/records.csv", twelve_records)
  write_file(
    "old/run.json",
    `{"key": "000102030405060708090a0b0c0d0e0f", "folds": 3, "bins": 10, "command": ["sed", "1s/x/score/"], "records_sha256": "9d32540994e7309b464c8cab8cf398feadf488c1fd2a6610661c968b78b45a8e"}`,
  )
}

pub fn refusal(message: Str) -> CommandResult {
  CommandResult { exit_code: 2, stderr: "crossfit: {message}\n" }
}

pub fn logit_refusal(id: Str) -> CommandResult {
  refusal(
    "logit: the score for the id {id} isn't between 0 and 1 (`crossfit remap` changes the map)"
  )
}

// What `apply` prints for these rows, with no warning.
pub fn applied(rows: Str) -> CommandResult { CommandResult { stdout: "id,probability\n{rows}" } }

pub fn expect_complete_results() {
  expect read_file("out/calibrated.csv") == calibrated
  expect read_file("out/reliability.csv") == reliability_table
}

// Returns the cells of calibrated.csv, without its header.
pub fn calibrated_rows(folder: Str) -> List<List<Text>> {
  text = read_file("{folder}/calibrated.csv") else panic("the run wrote results")
  text.lines()[1..].map(line => line.split(',').map(cell => "{cell}"))
}

// The texts of calibrated.csv and reliability.csv.
pub fn read_results(folder: Str) -> (Text?, Text?) {
  (read_file("{folder}/calibrated.csv"), read_file("{folder}/reliability.csv"))
}

// The texts of a run's records, scores, results and settings, if it has at most three folds.
pub fn read_run_without_logs(folder: Str) -> List<Text?> {
  names = ["records", "fold-1", "fold-2", "fold-3", "calibrated", "reliability"]
  names.map(name => read_file("{folder}/{name}.csv")) + [read_file("{folder}/run.json")]
}

// The name and the text of each file in a folder, logs and hidden files included.
pub fn read_whole_folder(folder: Str) -> List<(Text, Text)> {
  names_in("./{folder}").map(name => (name, on_disk(() => io.read_text("./{folder}/{name}"))))
}

pub fn names_in(folder: Path) -> List<Text> { on_disk(() => io.list_names(folder)) }

// Calls `f` on the simulated machine, as another program there would.
pub fn on_disk<T>(f: fn() -> T fails io.Error) -> T {
  main_host().run_function(() => f() catch e { panic("{e}") })
}

// Makes a folder that holds these files, each given by its name and its text.
pub fn fill(folder: Str, files: [(Text, Text)]) {
  on_disk(() => io.make_folders("./{folder}"))
  for (name, text) in files { write_file("{folder}/{name}", text) }
}

// Makes `at` a symbolic link, in place of any that's there.
pub fn link(target: Path, at: Path) {
  on_disk(() => io.remove(at))
  on_disk(() => file_details.make_symlink(target, at))
}
