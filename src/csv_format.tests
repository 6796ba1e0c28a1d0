test "a column is found only if no other has its name" {
  header: List<Text> = ["note", "id", "note", "score"]
  expect (find_column(header, "id"), find_column(header, "score")) == (1, 3)
  expect find_column(header, each("note", "label", "Id")) is none
}

test "a score is a finite number, which may have spaces around it" {
  expect parse_score(" -2.5e1 ") == -25.0
  expect parse_score(each("", "nan", "inf", "1e999", "high")) is none
}
