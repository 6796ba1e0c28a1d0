// All that's done about symbolic links in a run's folder.
//
// An open folder follows no link, so one in place of a run's file fails when that file is used.
// Only records.csv needs more than that, since the user may put it in the folder before the run:
// - `refuse_linked_records` stops a new run at once.
// - `holds_records` stops one if the link is made later, while it waits for its input or its turn.
// - `find_records` still opens a run that was started on a link, before those were refused.
import file_details
import io
import ./records_file { RecordsFile, copy_name }

// A run keeps its own copy of the records, so it can't start where that name is a link.
pub fn refuse_linked_records(folder: Path) {
  path: Path = "{folder}/{copy_name}"
  if file_details.metadata(path, follow: false)?.kind == :link { fail io.error(path, :link) }
}

// Whether the folder's records.csv is a copy of these records. It fails if that's a link.
pub fn holds_records(folder: io.Folder, records: RecordsFile) -> Bool {
  folder.read(copy_name) == records.text.bytes
}

// Returns the name of the run's copy of the records. In an older run, records.csv may be a link to
// another file of the folder. Only that name comes from `path`, and never what's read.
pub fn find_records(folder: io.Folder, path: Path) -> Text {
  if folder.stat(copy_name)?.kind != :link { return copy_name }
  file_details.resolve_inside_text(path, copy_name, :follow) catch _ {
    fail folder.error(copy_name, :link)
  }
}
