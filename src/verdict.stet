// Lays out the verdict on the edits for a terminal.
import unicode
import ./elements { Element }
import ./figures { mean_score, with_sign }
import ./gains { Tally }
import ./ledger { Ledger }
import ./scoreboard { Selection }
import ./standings { Group, Grouping }

table comes_before(first: Group, second: Group) -> Bool {
  :days_ahead(a) | :days_ahead(b) => a < b
  :named(a)      | :named(b)      => a < b
  :named(_)      | :unnamed       => true
  _              | _              => false
}

table label_of(group: Group) -> Text {
  :days_ahead(days) => "{days}"
  :named(name)      => name
  :unnamed          => "(unnamed)"
}

fn row(element: Element, label: Str, tally: Tally) -> List<Text> {
  [
    element.name,
    label,
    "{tally.cases}",
    "{tally.by_week.size}",
    if tally.cases > 0 { with_sign(mean_score(tally.total, tally.cases, element)) } else { "-" },
    if tally.doubled_margin() is some(doubled) {
      mean_score(doubled, 2 * tally.cases, element)
    } else {
      "-"
    },
    tally.verdict().label,
  ]
}

pub fn text(kept: Ledger, selection: Selection, grouping: Grouping) -> Text {
  var rows: List<List<Text>> = [
    ["element", grouping.name, "cases", "weeks", "gain", "margin", "verdict"],
  ]
  for element in Element.all {
    gathered = standings.gather(kept, element, selection, grouping)
    var groups = gathered.by_group.keys()
    groups.sort_with(comes_before)
    for group in groups {
      rows.push(row(element, label_of(group), gathered.by_group[group]))
    }

    rows.push(row(element, "(all)", gathered.all))
  }

  unicode.format_table(rows, [:left, :left, :right, :right, :right, :right, :right])
}
