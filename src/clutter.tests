// Writes CSV files in the many ways that are accepted.
import random

const other_headings: List<Text> = ["flag", " flag", "", "Zone"]
const other_cells: List<Text> = ["", " ", "UTC", "\"a, \"\"b\"\"\"", "\"a\n \nb\""]
const blank_lines: List<Text> = ["", " ", "\t  "]

fn one_of(choices: [Text], edit rng: random.Rng) -> Text { choices[rng.below(choices.size)] }

// Writes the rows, of which the first has the headings, with the columns in any order among others,
// and with spaces and blank lines. Also returns the line on which each row begins.
pub fn cluttered(rows: [List<Text>], edit rng: random.Rng) -> (Text, List<Int>) {
  var columns = List.filled_by(rows[0].size + rng.below(4), column => column)
  rng.shuffle(edit columns)
  ending = one_of(["\n", "\r\n"], edit rng)
  var text = one_of(["", "\u{feff}"], edit rng), lines = List<Int>()
  for index, row in rows {
    for _ in 0..rng.below(3) { text.add(one_of(blank_lines, edit rng) + ending) }
    lines.push(text.count("\n") + 1)
    cells = columns.map(column => if row.get(column) is some(cell) {
      one_of([cell, " {cell} ", "\"{cell}\""], edit rng)
    } else {
      one_of(if index == 0 { other_headings } else { other_cells }, edit rng)
    })

    text.add(cells.join(",") + ending)
  }

  (text + one_of(blank_lines, edit rng), lines)
}
