// A file of records, which is either the analyst's own or a run's copy of it.
import codec
import io
import sha256
import ./privacy { Privacy }

// The name of the copy in a run's folder.
pub const copy_name = "records.csv"

pub data RecordsFile { text: Text, privacy: Privacy }

// Both parts come from the open file, so a link or a pipe counts as what's read through it.
pub fn read(file: io.File) -> RecordsFile {
  privacy = Privacy.of_file(file)
  text = file.read_all().into_text() else fail file.error(:not_utf8)
  RecordsFile { text, privacy }
}

pub fn RecordsFile.digest(self) -> Text { codec.hex(sha256.sha256(@text)) }
