// Reads the analyst's records, and splits them into folds.
import csv
import ./csv_format { find_column }
import ./folds { Fold, Split }

pub data Record { id: Text, fold: Fold, is_positive: Bool }

// One fold's work for the scoring command. `input` is CSV with every column but the label.
pub data Batch { fold: Fold, ids: List<Text>, input: Text }

pub type Dataset {
  pub readonly records: List<Record>,  // in the order of the file
  pub readonly batches: List<Batch>,   // in the order of their folds
}
  claim @records.all_distinct(record => record.id)

  // Each fold that has records has one batch, which lists just their ids, in order.
  claim @batches.all_distinct(batch => batch.fold)
  claim every record in @records { @batches.any(batch => batch.fold == record.fold) }
  claim every batch in @batches {
    batch.ids.size > 0 and batch.ids == ids_in(batch.fold, @records)
  }

  // So a record is in the batch of its own fold, and in no other.
  claim every batch in @batches {
    every record in @records { batch.ids.has(record.id) == (batch.fold == record.fold) }
  }

pub spec fn ids_in(fold: Int, records: [Record]) -> [Text] {
  opaque
  records.filter(record => record.fold == fold).map(record => record.id)
}

proof fn one_more_record(records: [Record], record: Record) {
  claim ids_in(record.fold, records + [record]) == ids_in(record.fold, records) + [record.id]
  claim every other: Int {
    other == record.fold or ids_in(other, records + [record]) == ids_in(other, records)
  }

  claim records.any(earlier => earlier.fold == record.fold)
    or ids_in(record.fold, records).size == 0
}

proof fn is_listed_once(fold: Int, records: [Record]) {
  require records.all_distinct(record => record.id)

  claim every record in records {
    ids_in(fold, records).has(record.id) == (fold == record.fold)
  }
}

pub type InvalidRecords =
  | no_column(Text)
  | empty_id(line: Int)
  | repeated_id(line: Int)
  | bad_label(line: Int)
  | fewer_than_folds(records: Int, folds: Int)
  | not_csv(csv.ParseError)

pub InvalidRecords is Shown {
  fn text(self) -> Text {
    match self {
      :no_column(name) => "there's no column named {name}"
      :empty_id(line) => "line {line}: the id is empty"
      :repeated_id(line) => "line {line}: an earlier record has the same id"
      :bad_label(line) => "line {line}: the label has to be 0 or 1"
      :fewer_than_folds(records, folds) =>
        "{folds} folds are too many for {records.with_noun("record", "records")}"
      :not_csv(problem) => "{problem}"
    }
  }
}

pub fn parse(text: Str, split: Split) -> Dataset {
  claim if succeeds {
    every record in result.records { record.fold == split.fold_of(record.id) }
  }

  read_rows(text, split) catch csv.ParseError(problem) { fail InvalidRecords.not_csv(problem) }
}

fn read_rows(text: Str, split: Split) -> Dataset {
  claim if succeeds {
    every record in result.records { record.fold == split.fold_of(record.id) }
  }

  var reader = csv.named_reader(text, ',')
  id_column = find_column(reader.names, "id") else fail InvalidRecords.no_column("id")
  label_column = find_column(reader.names, "label") else fail InvalidRecords.no_column("label")
  header = line_without(reader.names, label_column)

  var records = List<Record>(), seen = Set<Text>(), batches = Map<Fold, Batch>()
  while reader.next() {
    invariant every record in records { record.fold == split.fold_of(record.id) }
    invariant every record in records { seen.has(record.id) and batches.has(record.fold) }
    invariant records.all_distinct(record => record.id)
    invariant every fold, batch in batches { batch.fold == fold and batch.ids.size > 0 }
    invariant every fold, batch in batches { batch.ids == ids_in(fold, records) }

    id = reader.row[id_column]
    if id.is_empty() { fail InvalidRecords.empty_id(reader.line) }
    if seen.has(id) { fail InvalidRecords.repeated_id(reader.line) }
    seen.add(id)

    is_positive =
      parse_label(reader.row[label_column]) else fail InvalidRecords.bad_label(reader.line)
    fold = split.fold_of(id)
    record = Record { id, fold, is_positive }
    proof one_more_record(records, record)
    records.push(record)

    edit batch = batches.get_or_insert_by(fold, () => Batch { fold, ids: [], input: header })
    batch.ids.push(id)
    batch.input.add(line_without(reader.row, label_column))
  }

  if records.size < split.count {
    fail InvalidRecords.fewer_than_folds(records.size, split.count)
  }

  in_order = batches.values().sorted_by(batch => batch.fold)
  prove every batch in in_order { batch.ids == ids_in(batch.fold, records) }
  prove every batch in in_order {
    every record in records { batch.ids.has(record.id) == (batch.fold == record.fold) }
  } by {
    is_listed_once(batch.fold, records)
  }

  Dataset { records, batches: in_order }
}

table parse_label(cell: Str) -> Bool? {
  "0"  => false
  "1"  => true
  else => none
}

// Returns a line of CSV with all of these cells but one.
fn line_without(cells: [Text], hidden_column: Int) -> Text {
  var line = csv_format.new_writer()
  for at, cell in cells {
    if at != hidden_column { line.write_cell(cell) }
  }

  line.take_text()
}
