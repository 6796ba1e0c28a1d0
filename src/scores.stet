// One fold's raw scores, as the scoring command prints them and as they're saved.
import csv
import ./csv_format { find_column, parse_score }

// A finite score for each id.
pub type Scores = Map<Text, F64>

pub type InvalidScores =
  | cut_short
  | not_utf8
  | not_csv(csv.ParseError)
  | no_header
  | unknown_id(line: Int)
  | repeated_id(line: Int)
  | bad_score(line: Int)
  | unscored(id: Text)

pub InvalidScores is Shown {
  fn text(self) -> Text {
    match self {
      :cut_short => "it's cut short"
      :not_utf8 => "it isn't UTF-8"
      :not_csv(problem) => "{problem}"
      :no_header => "the first line has to name the columns id and score"
      :unknown_id(line) => "line {line}: the id isn't in this fold"
      :repeated_id(line) => "line {line}: the id already has a score"
      :bad_score(line) => "line {line}: the score isn't a finite number"
      :unscored(id) => "there's no score for the id {id}"
    }
  }
}

// Reads CSV that has exactly one score for each of these ids, in any order.
pub fn parse(bytes: [u8], ids: [Text]) -> Scores {
  claim if succeeds {
    every id in ids { result.has(id) }
  }

  claim if succeeds {
    every id, _ in result { ids.has(id) }
  }

  text = bytes.utf8() else fail InvalidScores.not_utf8
  scores = read_rows(text, Set.of(ids)) catch csv.ParseError(problem) {
    fail InvalidScores.not_csv(problem)
  }

  if ids.first_where(id => not scores.has(id)) is some(id) { fail InvalidScores.unscored(id) }
  scores
}

// Reads what `to_csv` wrote. Without its line ending, the last score may have lost digits.
pub fn parse_saved(bytes: [u8], ids: [Text]) -> Scores {
  claim if succeeds { identical(result, parse(bytes, ids)) }

  if not bytes.ends_with("\n") { fail InvalidScores.cut_short }
  parse(bytes, ids)
}

fn read_rows(text: Str, ids: Set<Text>) -> Scores {
  var reader = csv.named_reader(text, ',')
  id_column = find_column(reader.names, "id") else fail InvalidScores.no_header
  score_column = find_column(reader.names, "score") else fail InvalidScores.no_header

  var scores = Scores()
  while reader.next() {
    id = reader.row[id_column]
    if not ids.has(id) { fail InvalidScores.unknown_id(reader.line) }
    if scores.has(id) { fail InvalidScores.repeated_id(reader.line) }
    scores[id] =
      parse_score(reader.row[score_column]) else fail InvalidScores.bad_score(reader.line)
  }

  scores
}

// Lists the scores in the order of `ids`, so the order that the command printed leaves no trace.
pub fn to_csv(scores: Scores, ids: [Text]) -> Text {
  var out = csv_format.new_writer()
  out.write_row(["id", "score"])
  for id in ids { out.write_row([id, "{scores[id]}"]) }
  out.take_text()
}
