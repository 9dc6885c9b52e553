// Splits a CSV file into its rows as they were written, and goes on past any that are malformed.
import csv

// `line` is where the row begins, and `text` has all of its lines.
pub data RawRow { line: Size, text: Text, error: csv.ParseError? = none }

pub fn RawRow.has_line_break(self) -> Bool { @text.has('\n') or @text.has('\r') }

// CSV allows a line break in a cell, but that can't be told from two ditto marks, which would
// swallow the rows between them.
pub fn RawRow.problems(self) -> List<Text> {
  claim result.is_empty() == (not @has_line_break() and @error is none)

  var problems = List<Text>()
  if @has_line_break() { problems.push("a cell has a line break, on line {@line}") }
  if @error is some(error) { problems.push("{error}") }
  problems
}

pub fn split(lines: [Str]) -> List<RawRow> {
  claim result.any(row => row.has_line_break())
    or result.size == lines.count(line => not line.is_empty())

  var rows = List<RawRow>(), reader = csv.line_reader(',')
  reader.max_row_bytes = Size.largest()
  for at, line in lines {
    if reader.is_mid_row() {
      rows[rows.size - 1].text.add("\n{line}")
    } else if not line.is_empty() {
      rows.push(RawRow { line: at + 1, text: line })
    }

    var outcome = reader.add_line(line)
    if at == lines.size - 1 and reader.is_mid_row() { outcome = reader.end() }
    if outcome is :invalid(kind) {
      rows[rows.size - 1].error = csv.ParseError { line: reader.error_line(), kind }
    }
  }

  rows
}
