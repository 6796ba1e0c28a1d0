// What crossfit's CSV files have in common. Each reader has its own rules and messages besides.
import csv

// Ids are written just as they are, since programs read these files.
pub fn new_writer() -> csv.Writer { csv.Writer.for_programs(',', line_ending: :lf) }

// Returns none unless just one column has this name.
pub fn find_column(header: [Text], name: Str) -> Int? {
  if header.count(each => each == name) > 1 { return none }
  header.find_where(each => each == name)
}

// Returns none unless the cell holds a finite number. Spaces around it are ignored.
pub fn parse_score(cell: Str) -> F64? { cell.trim().to_float() }
