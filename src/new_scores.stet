// Reads a file of scores that were made after a run, and have no labels.
import csv
import ./csv_format { find_column, parse_score }

pub data NewScore { id: Text, score: F64 }

pub type InvalidNewScores =
  | not_csv(csv.ParseError)
  | no_header
  | empty_id(line: Int)
  | repeated_id(line: Int)
  | bad_score(line: Int)

pub InvalidNewScores is Shown {
  fn text(self) -> Text {
    match self {
      :not_csv(problem) => "{problem}"
      :no_header => "the first line has to name the columns id and score, once each"
      :empty_id(line) => "line {line}: the id is empty"
      :repeated_id(line) => "line {line}: an earlier row has the same id"
      :bad_score(line) => "line {line}: the score isn't a finite number"
    }
  }
}

// Returns the rows in the order of the file.
pub fn parse(text: Str) -> List<NewScore> {
  read_rows(text) catch csv.ParseError(problem) { fail InvalidNewScores.not_csv(problem) }
}

fn read_rows(text: Str) -> List<NewScore> {
  // `csv.named_reader` would refuse a file in which two of the ignored columns share a name.
  var reader = csv.reader(text, ',')
  if not reader.next() { fail InvalidNewScores.no_header }
  width = reader.row.size
  id_column = find_column(reader.row, "id") else fail InvalidNewScores.no_header
  score_column = find_column(reader.row, "score") else fail InvalidNewScores.no_header

  var rows = List<NewScore>(), seen = Set<Text>()
  while reader.next() {
    line = reader.line
    if reader.row.size != width { fail csv.ParseError { line, kind: :wrong_cell_count } }

    id = reader.row[id_column]
    if id.is_empty() { fail InvalidNewScores.empty_id(line) }
    if seen.has(id) { fail InvalidNewScores.repeated_id(line) }
    seen.add(id)

    score = parse_score(reader.row[score_column]) else fail InvalidNewScores.bad_score(line)
    rows.push(NewScore { id, score })
  }

  rows
}
