test "the columns may come in any order, among others that are ignored" {
  expect parse("\u{feff}score,note,id,note\r\n -2.5e1 ,x,b,\r\n\r\n0.50,y,\"a,1\",z")
    == [NewScore { id: "b", score: -25.0 }, NewScore { id: "a,1", score: 0.5 }]
}

test "a header alone has no rows" {
  expect parse(each("id,score", "id,score\n", "score,id\n\n")).is_empty()
}

test "ids are compared exactly" {
  expect parse("id,score\na,1\nA,1\n a,1\n ,1\n").map(row => row.id) == ["a", "A", " a", " "]
}

test "rows that were written as CSV read back in order" (drawn: Map<Text, F64>) {
  rows = drawn
    .map((id, score) => NewScore { id, score })
    .filter(row => not row.id.is_empty() and row.score.is_finite())

  var out = csv.Writer.for_programs(',')
  out.write_row(["score", "id"])
  for row in rows { out.write_row(["{row.score}", row.id]) }
  expect parse(out.take_text()) == rows
}

fn refusal(text: Str) -> Text {
  _ = parse(text) catch problem { return "{problem}" }
  "accepted"
}

test "a file that isn't CSV with both columns is refused" {
  expect refusal(each("", "a,1\n", "id,value\n", "name,score\n", "id,score,id\n", "score,id,score"))
    == "the first line has to name the columns id and score, once each"
  expect refusal("id,score\na,1\n{each("b", "b,1,2")}\n")
    == "a row has a different number of cells than the header, on line 3"
  expect refusal("id,score\na,1\n\"b,2\n").contains("line 3")
}

test "the first bad row is refused, with its line" {
  later = each("", ",1\n", "a,1\n", "c,high\n", "c\n")
  expect refusal("id,score\na,1\n,2\n{later}") == "line 3: the id is empty"
  expect refusal("id,score\na,1\na,1\n{later}") == "line 3: an earlier row has the same id"
  expect refusal("id,score\na,1\nb,{each("", "nan", "inf", "-inf", "1e999", "high")}\n{later}")
    == "line 3: the score isn't a finite number"
}

test "blank lines and line breaks inside a cell count as lines" {
  expect refusal("id,score\n\n\"a\nb\",1\n\"c\nd\",high\n")
    == "line 5: the score isn't a finite number"
}
