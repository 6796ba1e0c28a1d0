// Reads the analyst's records, and splits them into folds.
import csv
import ./folds { Fold, Split }

pub data Record { id: Text, fold: Fold, is_positive: Bool }

// One fold's work for the scoring command. `input` is CSV with every column but the label.
pub data Batch { fold: Fold, ids: List<Text>, input: Text }

pub data Dataset {
  records: List<Record>,  // in the order of the file
  batches: List<Batch>,   // in the order of their folds, without the folds that are empty
}

pub type InvalidRecords =
  | no_column(Text)
  | empty_id(line: Int)
  | repeated_id(line: Int)
  | bad_label(line: Int)
  | fewer_than_folds(records: Int, folds: Int)
  | not_csv(csv.ParseError)

pub InvalidRecords is Shown {
  fn text(self) -> Text {
    match self {
      :no_column(name) => "there's no column named {name}"
      :empty_id(line) => "line {line}: the id is empty"
      :repeated_id(line) => "line {line}: an earlier record has the same id"
      :bad_label(line) => "line {line}: the label has to be 0 or 1"
      :fewer_than_folds(records, folds) =>
        "{folds} folds are too many for {records.with_noun("record", "records")}"
      :not_csv(problem) => "{problem}"
    }
  }
}

pub fn parse(text: Str, split: Split) -> Dataset {
  claim if succeeds {
    every record in result.records { record.fold == split.fold_of(record.id) }
  }

  read_rows(text, split) catch csv.ParseError(problem) { fail InvalidRecords.not_csv(problem) }
}

fn read_rows(text: Str, split: Split) -> Dataset {
  var reader = csv.named_reader(text, ',')
  id_column = column(reader.names, "id")
  label_column = column(reader.names, "label")
  header = line_without(reader.names, label_column)

  var records = List<Record>(), seen = Set<Text>(), batches = Map<Fold, Batch>()
  while reader.next() {
    id = reader.row[id_column]
    if id.is_empty() { fail InvalidRecords.empty_id(reader.line) }
    if seen.has(id) { fail InvalidRecords.repeated_id(reader.line) }
    seen.add(id)

    is_positive =
      parse_label(reader.row[label_column]) else fail InvalidRecords.bad_label(reader.line)
    fold = split.fold_of(id)
    records.push(Record { id, fold, is_positive })

    edit batch = batches.get_or_insert_by(fold, () => Batch { fold, ids: [], input: header })
    batch.ids.push(id)
    batch.input.add(line_without(reader.row, label_column))
  }

  if records.size < split.count {
    fail InvalidRecords.fewer_than_folds(records.size, split.count)
  }

  Dataset { records, batches: batches.values().sorted_by(batch => batch.fold) }
}

fn column(names: [Text], name: Str) -> Int {
  names.find_where(each => each == name) else fail InvalidRecords.no_column(name)
}

table parse_label(cell: Str) -> Bool? {
  "0"  => false
  "1"  => true
  else => none
}

// Returns a line of CSV with all of these cells but one.
fn line_without(cells: [Text], hidden_column: Int) -> Text {
  var line = csv.Writer.for_programs(',', line_ending: :lf)
  for at, cell in cells {
    if at != hidden_column { line.write_cell(cell) }
  }

  line.take_text()
}
