const two_ids: List<Text> = ["a", "b"]

test "rows and columns may come in any order, among other columns" {
  scores = parse("score,note,id\r\n -2.5e1,x,b\r\n0.50,y,a", two_ids)
  expect to_csv(scores, two_ids) == "id,score\na,0.5\nb,-25\n"
}

// -0 is written as 0, which is the same score.
test "saved scores read back exactly" (drawn: Map<Text, F64>) {
  var scores = copy drawn
  scores.retain((_, score) => score.is_finite())
  ids = scores.keys()
  expect parse_saved(to_csv(scores, ids), ids) == scores
}

fn refusal(output: [u8]) -> Text {
  _ = parse(output, two_ids) catch problem { return "{problem}" }
  "accepted"
}

test "anything but one finite score for each id is refused" {
  expect refusal([0xff]) == "it isn't UTF-8"
  expect refusal(each("", "a,1\nb,2\n", "id,value\n"))
    == "the first line has to name the columns id and score"
  expect refusal("id,score,score\na,1,1\nb,2,2\n") == "two columns have the same name, on line 1"
  expect refusal("id,score\na,1\n") == "there's no score for the id b"
  expect refusal("id,score\na,1\nb,2\nc,3\n") == "line 4: the id isn't in this fold"
  expect refusal("id,score\na,1\na,1\nb,2\n") == "line 3: the id already has a score"
  expect refusal("id,score\na,1\nb,{each("", "nan", "inf", "1e999", "high")}\n")
    == "line 3: the score isn't a finite number"
  expect refusal("id,score\na,1\nb")
    == "a row has a different number of cells than the header, on line 3"
}
