// Gathers a ledger's cases into scores, by place and by days ahead.
import cli
import time { Date }
import ./cases { Unscored }
import ./elements { Element }
import ./ledger { Ledger, Name }
import ./scores { Reliability, Scores }

pub data Selection {
  place: Name? = none,  // only this place
  ahead: Size? = none,  // score only what was issued this many days ahead
  from: Date? = none,   // only this local date and later ones
  to: Date? = none,     // only this local date and earlier ones
} where not (from is some(first) and to is some(last) and first > last), "--from is after --to"

pub Selection is cli.Cli { place as "--place NAME" }

fn Selection.has_place(self, name: Name) -> Bool { @place is none or @place == name }

fn Selection.has_date(self, date: Date) -> Bool { (@from else date) <= date <= (@to else date) }

// The scores of one place, or of all of them.
pub data Breakdown { by_days_ahead: Map<Int, Scores> = Map(), total: Scores = Scores() }

fn Breakdown.add(edit self, case: cases.Case) {
  @by_days_ahead.get_or_insert(case.days_ahead, Scores()).add(case)
  @total.add(case)
}

// The scores of one element. Only rain has anything in `reliability`.
pub data Scoreboard {
  by_place: Map<Name, Breakdown> = Map(),
  all_places: Breakdown = Breakdown {},
  reliability: Reliability = Reliability(),
  unscored: Unscored = Unscored {},
}

pub fn gather(kept: Ledger, element: Element, selection: Selection) -> Scoreboard {
  var board = Scoreboard {}
  for name, place in kept.places {
    if not selection.has_place(name) { continue }
    for (date, settlement) in kept.settle(place, element) {
      if not selection.has_date(date) { continue }
      board.unscored.add(settlement.unscored)
      for case in settlement.cases {
        if selection.ahead is some(days) and case.days_ahead != days { continue }
        board.by_place.get_or_insert(name, Breakdown {}).add(case)
        board.all_places.add(case)
        if element == :rain { board.reliability.add(case) }
      }
    }
  }

  board
}
