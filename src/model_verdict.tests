// A slow model of the verdict, which shares none of the program's code.
import ./elements { Element }
import ./model { World }
import ./model_output { Focus, quotient }

// An edited case. Its errors are in hundredths, and its forecaster is "" if it has none.
pub data Edit {
  element: Element,
  place: Text,
  forecaster: Text,
  ahead: Int,
  week: Int,
  automatic_error: Int,
  error: Int,
}

fn Edit.gain(self) -> Int {
  power: Size = if @element == :rain { 2 } else { 1 }
  @automatic_error.abs().pow(power) - @error.abs().pow(power)
}

// Returns a rank that orders the groups before their labels do, and the label.
fn Edit.group(self, heading: Str) -> (Int, Text) {
  match heading {
    "ahead" => (@ahead, "{@ahead}")
    "place" => (0, @place)
    else => if @forecaster == "" { (1, "(unnamed)") } else { (0, @forecaster) }
  }
}

fn cells(edits: [Edit], element: Element) -> Text {
  if edits.is_empty() { return "0 0 - - too few" }
  totals = edits.group_by(one => one.week).map((_, week) => week.sum(one => one.gain()))
  (n, w, t, q) = (edits.size, totals.size, totals.sum(), totals.sum(total => total * total))
  (places, per_digit) = if element == :rain { (3, 10) } else { (2, 1) }
  start = "{n} {w} {quotient(t, n * per_digit * 10.pow(places), places, "+")}"
  if w < 6 { return "{start} - too few" }

  // Count up in the last digit for as long as the margin reaches halfway to the next.
  var digits = 0
  while ((2 * digits + 1) * n * per_digit).pow(2) * (w - 1) <= 25 * (w * q - t * t) { digits += 1 }

  // These numbers are small enough for floats to compare exactly.
  margin = 2.5 * (F64(w * q - t * t) / F64(w - 1)).sqrt()
  word = if F64(t) > margin { "better" } else if F64(t) < -margin { "worse" } else { "unclear" }
  "{start} {quotient(digits, 10.pow(places), places)} {word}"
}

pub fn lines(edits: [Edit], heading: Str) -> List<Text> {
  var rows: List<Text> = ["element {heading} cases weeks gain margin verdict"]
  for element in Element.all {
    all = edits.filter(one => one.element == element)
    groups = all.group_by(one => one.group(heading))
    for group in groups.keys().sorted() {
      rows.push("{element.name} {group.1} {cells(groups[group], element)}")
    }

    rows.push("{element.name} (all) {cells(all, element)}")
  }

  rows
}

// A world forecasts a Sunday and a Monday, so each day has a week of its own.
pub fn edits_in(world: World, focus: Focus) -> List<Edit> {
  Element.all.flat_map(element => focus.outcomes(world, element).flat_map(outcome => {
    outcome.contests.filter(c => c.is_edited()).map(c => {
      issue = world.issues.first_where(
        one => one.is_edit
          and one.town == outcome.town
          and one.day == outcome.day
          and one.hour == c.edit_hour
      ) else panic("a contest's edit was issued")

      Edit {
        element,
        place: outcome.town.name,
        forecaster: issue.forecaster,
        ahead: c.ahead,
        week: outcome.day,
        automatic_error: c.automatic - c.truth,
        error: c.published - c.truth,
      }
    })
  }))
}
