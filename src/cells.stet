// Says why the CSV reader rejected a cell. The reader's own words are "must be a number" for any
// cell that a numeric column can't use, even one that is a number.
import csv
import decimal { Unbounded }
import time

data Range { least: Unbounded, most: Unbounded }

// The type of a column. A row with a field of any other type won't compile until it has a line
// here.
pub trait Column {
  // Returns none if the type isn't a number.
  range() -> Range?
}

every Decimal is Column {
  fn range() -> Range? {
    Range {
      least: Unbounded.of(Self.units(Int.min_value())),
      most: Unbounded.of(Self.units(Int.max_value())),
    }
  }
}

Text is Column {
  fn range() -> Range? { none }
}

time.Timestamp is Column {
  fn range() -> Range? { none }
}

fn range_of<R: record of Column>(column: Str) -> Range? {
  for part<F> in R {
    if part.name == column { return F.range() }
  }

  none
}

// Returns the message for a cell that couldn't be read as its field of the row R.
pub fn explain<R: record of Column>(problem: csv.RecordError, cell: Str) -> Text {
  range = range_of<R>(problem.column) else return "{problem}"
  number = Unbounded.read(cell) else return "{problem}"
  if number.compare(range.least) < 0 or number.compare(range.most) > 0 {
    return "{problem.column}: is too large, on line {problem.line}"
  }

  if cell.lower_ascii().cut('e').1 is some(exponent) and not exponent.starts_with("-") {
    return "{problem} (only a negative exponent is allowed)"
  }

  "{problem}"
}
