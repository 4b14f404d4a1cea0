// Reads the rows of a CSV file, and refuses one that may have lost part of a row.
import csv
import system

// The message begins with the line at fault, unless the whole file is.
pub data BadInput { message: Text }

pub fn bad_line(line: Int, reason: Str) -> BadInput {
  BadInput { message: "line {line}: {reason}" }
}

// Returns a file's text up to its last line break. Only white space may follow that, since nothing
// else shows that a line is whole: 70 that's cut to 7 is still a number. This works on bytes
// because a cut can fall inside a letter.
pub fn whole_lines(contents: [u8]) -> Str {
  // No part of a line is passed on, and nothing but white space is left out.
  claim if succeeds {
    contents.starts_with(result)
      and (result.is_empty() or result.ends_with("\n"))
      and contents[result.size..].utf8() is some(left_out)
      and left_out.is_blank()
  }

  // Text that ends with a line break is passed on in full.
  claim if contents.utf8() is not none and contents.ends_with("\n") {
    succeeds and result.bytes == contents
  }

  end = if contents.find_last('\n') is some(at) { at + 1 } else { 0 }
  text = contents[..end].utf8() else fail BadInput { message: "it isn't UTF-8 text" }
  if contents[end..].utf8() is some(rest) and rest.is_blank() { return text }

  fail bad_line(
    text.count("\n") + 1,
    "the file may have been cut short; if it's whole, add a line break at its end",
  )
}

// Each of the row's columns has to be there once, or at most once if it's optional. Other columns
// may have any names.
fn check_headings<Row: csv.Csv>(headings: [Text], optional_columns: [Str], line: Int) {
  for column in csv.column_names<Row>() {
    count = headings.count(heading => heading.trim() == column)
    if count == 0 and not optional_columns.has(column) {
      fail bad_line(line, "there's no column named {column}")
    }

    if count > 1 { fail bad_line(line, "two columns have the same name") }
  }
}

fn decode<Row: csv.Csv + Owned>(reader: csv.LineReader, optional_columns: [Str]) -> Row {
  options = csv.RecordOptions { allow_missing: optional_columns, trim_cells: true }
  reader.decode<Row>(options) catch e {
    hint = if e.hint.is_empty() { "" } else { " ({e.hint})" }
    fail bad_line(e.line, "{e.column.trim()}: {e.message}{hint}")
  }
}

// Takes a line that ends inside a quoted cell. Returns what follows the quote that opened that
// cell, or none if it opened on an earlier line.
fn after_opening_quote(line: Str) -> Str? {
  // A cell's own quotes are doubled, so it opens with the last run of an odd number of quotes.
  var opening: Size? = none, end = 0
  while line[end..].find('"') is some(offset) {
    start = end + offset
    end = line.skip(start, "\"")
    if (end - start) % 2 == 1 { opening = start }
  }

  line[(try opening) + 1..]
}

const padding = ascii_set(" \t")

// Takes a line that ends inside a quoted cell. Returns whether that cell's opening quote could be a
// whole cell, as a ditto mark is. Read as CSV, it would swallow the next row.
fn opens_like_ditto(line: Str) -> Bool {
  cell = after_opening_quote(line) else return false
  rest = cell[cell.skip(0, padding)..]
  rest.starts_with(",") or rest is "\n" | "\r\n"
}

// Takes the line that the reader was last given.
fn check_for_ditto(reader: csv.LineReader, line: Str) {
  if reader.is_mid_row() and opens_like_ditto(line) {
    earlier_lines_of_row = reader.unfinished_lines().count(byte => byte == '\n') - 1
    fail bad_line(
      reader.line + earlier_lines_of_row,
      "a quote isn't closed on its line, and may be a ditto mark",
    )
  }
}

// Returns whether the line ends a row that has anything in it. The headings don't count as a row.
fn add_line(edit reader: csv.LineReader, line: Str) -> Bool {
  // The reader counts an empty line and skips it, but would take spaces for a row.
  match reader.add_line(if line.is_blank() and not reader.is_mid_row() { "" } else { line }) {
    :row => not reader.row.all(cell => cell.is_blank())
    :need_input => {
      check_for_ditto(reader, line)
      false
    }
    :invalid(kind) => fail bad_line(reader.error_line(), "{kind.message()}")
  }
}

const byte_order_mark = "\u{feff}"

// Passes each row to `handle`, with the number of the line on which it begins.
pub fn each_row<Row: csv.Csv + Owned>(
  contents: [u8],
  optional_columns: [Str] = [],
  handle: fn(Row, Int) fails BadInput,
) {
  var reader = csv.named_line_reader_with(csv.Options {
    header_rules: csv.HeaderRules { duplicate_names: :first },
    max_row_bytes: system.no_limit,
  })

  for line in whole_lines(contents).trim_prefix(byte_order_mark).split_inclusive('\n') {
    had_headings = not reader.names.is_empty()
    if add_line(edit reader, line) {
      handle(decode<Row>(reader, optional_columns), reader.line)
    } else if not had_headings and not reader.names.is_empty() {
      check_headings<Row>(reader.names, optional_columns, reader.line)
    }
  }

  if reader.end() is :invalid(kind) { fail bad_line(reader.error_line(), "{kind.message()}") }
  if reader.names.is_empty() { check_headings<Row>([], optional_columns, line: 1) }
}
