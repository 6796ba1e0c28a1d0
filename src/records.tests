import ./folds { HashKey }

// This key puts a in fold 2, and b and c in fold 1.
fn two_folds() -> Split {
  Split { key: HashKey.read("00".repeat(16)) else panic("that's a key"), count: 2 }
}

test "a batch has its own fold's records, with every column but the label" {
  dataset = parse("age,label,id\n30,1,a\n40,0,b\n\"5,\"\"0\",0,c\n", two_folds())
  expect dataset.records == [
    Record { id: "a", fold: 2, is_positive: true },
    Record { id: "b", fold: 1, is_positive: false },
    Record { id: "c", fold: 1, is_positive: false },
  ]
  expect dataset.batches == [
    Batch { fold: 1, ids: ["b", "c"], input: "age,id\n40,b\n\"5,\"\"0\",c\n" },
    Batch { fold: 2, ids: ["a"], input: "age,id\n30,a\n" },
  ]
}

// Reads CSV, with its header as the first row.
fn rows_of(text: Str) -> List<List<Text>> {
  var reader = csv.reader(text, ','), rows = List<List<Text>>()
  while reader.next() { rows.push(reader.row) }
  rows
}

test "whatever the cells hold, a batch's input is its own records without their labels" (
  any_cells: Map<Text, (Text, Bool)>,
) {
  // An empty id and too few records are refused, which another test checks.
  var drawn = copy any_cells
  drawn.retain((id, _) => not id.is_empty())
  if drawn.size < 2 { return }

  label_column = each(0..3)
  var file = csv.Writer.for_programs(',')
  var names: List<Text> = ["note", "id"]
  names.insert(label_column, "label")
  file.write_row(names)
  for id, (note, is_positive) in drawn {
    var cells: List<Text> = [note, id]
    cells.insert(label_column, if is_positive { "1" } else { "0" })
    file.write_row(cells)
  }

  dataset = parse(file.take_text(), two_folds())
  expect dataset.records.map(record => (record.id, record.is_positive))
    == drawn.map((id, cells) => (id, cells.1))
  for batch in dataset.batches {
    rows = rows_of(batch.input)
    expect rows[0] == ["note", "id"]
    expect rows[1..].map(row => (row[0], row[1])) == batch.ids.map(id => (drawn[id].0, id))
  }
}

test "a fold with no records has no batch" {
  expect parse("id,label\nb,1\nc,0\n", two_folds()).batches.map(batch => batch.fold) == [1]
}

test "a spreadsheet's byte-order mark and line endings are accepted" {
  expect parse("\u{feff}id,label\r\na,1\r\nb,0\r\n", two_folds())
    == parse("id,label\na,1\nb,0", two_folds())
}

test "a record's fold doesn't depend on the other records or their order" (numbers: Set<u8>) {
  var text = "id,label\n"
  for number in numbers { text.add("{number},1\n") }
  records = parse(text + "b,0\na,0\n", two_folds()).records
  expect records.last_items(2).map(record => record.fold) == [1, 2]
}

fn refusal(text: Str) -> Text {
  _ = parse(text, two_folds()) catch problem { return "{problem}" }
  "accepted"
}

test "invalid records are refused, with the line" {
  expect refusal("") == "there's no column named id"
  expect refusal("id,outcome\na,1\nb,0\n") == "there's no column named label"
  expect refusal("id,label,id\na,1,a\nb,0,b\n") == "two columns have the same name, on line 1"
  expect refusal("id,label\na,1\n,0\n") == "line 3: the id is empty"
  expect refusal("id,label\na,1\na,0\n") == "line 3: an earlier record has the same id"
  expect refusal("id,label\na,{each("", "2", "yes", " 1")}\n")
    == "line 2: the label has to be 0 or 1"
  expect refusal("id,label\na,1\n") == "2 folds are too many for 1 record"
  expect refusal("id,label\na,1\nb\n")
    == "a row has a different number of cells than the header, on line 3"
}
