import random
import ./clutter { cluttered }
import ./ledger { Name }

data PlaceRow { place: Name, station: Name, zone: Text }
PlaceRow is csv.Csv

// Returns a quoted note, and whether its first line could be taken for a ditto mark's.
fn random_note(edit rng: random.Rng, ending: Str) -> (Text, Bool) {
  pieces = ["a", ",", " ", "\t", "\"", ending]
  note = List.filled_by(rng.below(5), _ => pieces[rng.below(pieces.size)]).join("")
  start = note.trim_chars(ascii_set(" \t"))
  (
    "\"{note.replace("\"", "\"\"")}\"",
    note.contains("\n") and (start.starts_with(",") or start.starts_with(ending)),
  )
}

test "clutter changes neither the rows that are read nor the lines they're said to be on" (
  seed: u64,
) {
  var rng = random.new(seed), found = List<(List<Text>, Int)>()
  rows: List<List<Text>> = [
    ["place", "station", "zone"],
    ["Oslo", "ENGM", "Europe/Oslo"],
    ["Tokyo", "RJTT", "Asia/Tokyo"],
  ]
  (text, lines) = cluttered(rows, edit rng)
  each_row<PlaceRow>(text, (row, line) => found.push(([row.place, row.station, row.zone], line)))
  expect found == [(rows[1], lines[1]), (rows[2], lines[2])]
}

test "a ditto mark in any cell loses no row, and a file without one gives just its rows" (
  seed: u64,
) {
  var rng = random.new(seed)
  rows: List<List<Text>> = [
    ["place", "station", "zone"],
    ["Oslo", "ENGM", "Europe/Oslo"],
    ["Tokyo", "RJTT", "Asia/Tokyo"],
    ["Quito", "SEQM", "UTC"],
  ]
  for _ in 0..20 {
    var columns: List<Int> = [0, 1, 2, 3, 4]
    rng.shuffle(edit columns)
    (ending, rarity) = (["\n", "\r\n"][rng.below(2)], rng.between(3, 40))
    var text: Text = ["", "\u{feff}"][rng.below(2)], first_mark: Int? = none
    for row in rows {
      var has_mark = false
      for position, column in columns {
        if position > 0 { text.add(",") }
        (cell, is_mark) = if rng.below(rarity) == 0 {
          ("\"{["", " ", "\t "][rng.below(3)]}", true)
        } else if row.get(column) is some(given) {
          (given, false)
        } else {
          random_note(edit rng, ending)
        }

        if is_mark and first_mark is none { first_mark = text.size }
        has_mark = has_mark or is_mark

        // A mark and such a note read as other quoted cells, which have to load (see README.md).
        is_past_limit = has_mark and cell.replace("\"", "").starts_with(",")
        text.add(if is_past_limit and not is_mark { "" } else { cell })
      }

      text.add(ending)
    }

    var found = List<List<Text>>(), refusal = ""
    each_row<PlaceRow>(text, (row, _) => found.push([row.place, row.station, row.zone])) catch e {
      refusal = e.message
    }

    mark = first_mark else {
      expect (refusal, found) == ("", copy rows[1..])
      continue
    }

    // A later quote on the mark's line closes it, and the row may be refused for something else.
    if text[mark + 1..].cut('\n').0.replace("\"\"", "").contains("\"") {
      expect refusal != "" or found.size == rows.size - 1
    } else {
      expect refusal
        == "line {text[..mark].count("\n") + 1}: a quote isn't closed on its line, and may be a ditto mark"
    }
  }
}

test "a bad cell's column is named without its padding" {
  expect each_row<PlaceRow>("place, station ,zone\nOslo, ,UTC\n", (_, _) => {}) fails BadInput {
    message: "line 2: station: can't be blank",
  }
}
