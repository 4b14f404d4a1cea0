// Gathers a ledger's cases into scores, by place and by days ahead.
import cli
import time { Date }
import ./cases { Case, Settlement, Unscored }
import ./elements { Element }
import ./ledger { Ledger, Name }
import ./scores { Reliability, Scores }
import ./settling { Settler, reference_settlements }
import ./stations { Allowance }

pub data Selection {
  place: Name? = none,  // only this place
  ahead: Size? = none,  // score only what was issued this many days ahead
  from: Date? = none,   // only this local date and later ones
  to: Date? = none,     // only this local date and earlier ones
  // score the high and low of a day that lacks up to N hourly temperatures
  allow_missing: Allowance = 0,
} where not (from is some(first) and to is some(last) and first > last), "--from is after --to"

pub Selection is cli.Cli { place as "--place NAME" }

pub fn Selection.has_place(self, name: Name) -> Bool { @place is none or @place == name }

pub fn Selection.has_ahead(self, days: Int) -> Bool { @ahead is none or @ahead == days }

pub fn Selection.has_date(self, date: Date) -> Bool { (@from else date) <= date <= (@to else date) }

// The scores of one place, or of all of them.
pub type Breakdown {
  pub readonly by_days_ahead: Map<Int, Scores> = Map(),
  pub readonly total: Scores = Scores(),
}
  // Each case in the total is under its own number of days ahead, and no other.
  claim every days: Int {
    (if @by_days_ahead.get(days) is some(part) { part.counted } else { [] })
      == @total.counted.filter(case => case.days_ahead == days)
  }

fn Breakdown.add(edit self, case: Case) {
  claim @total.counted == (old @total).counted + [case]

  @by_days_ahead.get_or_insert(case.days_ahead, Scores()).add(case)
  @total.add(case)
}

// The scores of one element. Only rain has anything in `reliability`.
pub data Scoreboard {
  by_place: Map<Name, Breakdown> = Map(),
  all_places: Breakdown = Breakdown {},
  reliability: Reliability = Reliability(),
  unscored: Unscored = Unscored {},
}

pub spec fn Selection.within_dates(self, settled: [(Date, Settlement)]) -> [Settlement] {
  claim if @from is none and @to is none {
    result.sum(day => day.prediction_count()) == settled.sum(((_, day)) => day.prediction_count())
  }

  settled.flat_map(((date, settlement)) => {
    is_outside = (@from is some(first) and date < first) or (@to is some(last) and date > last)
    if is_outside { [] } else { [settlement] }
  })
}

pub spec fn Selection.days_at(self, kept: Ledger, name: Name, element: Element) -> [Settlement] {
  place = kept.places.get(name) else return []
  if @place is some(only) and only != name {
    []
  } else {
    @within_dates(reference_settlements(kept, place, element, @allow_missing))
  }
}

pub spec fn Selection.cases_among(self, scored: [Case]) -> [Case] {
  scored.filter(case => @ahead is none or @ahead == case.days_ahead)
}

pub spec fn Selection.cases_on(self, days: [Settlement]) -> [Case] {
  days.flat_map(day => @cases_among(day.cases))
}

spec fn Scoreboard.counted_at(self, name: Name) -> [Case] {
  if @by_place.get(name) is some(breakdown) { breakdown.total.counted } else { [] }
}

// Whether this has the cases of `earlier`, and then `added` for one place.
spec fn Scoreboard.extends(
  self,
  earlier: Scoreboard,
  name: Name,
  element: Element,
  added: [Case],
) -> Bool {
  @all_places.total.counted == earlier.all_places.total.counted + added
    and @counted_at(name) == earlier.counted_at(name) + added
    and (every other: Name {
      other == name or @counted_at(other) == earlier.counted_at(other)
    })
    and @reliability.counted
      == earlier.reliability.counted + if element == :rain { added } else { [] }
}

fn Scoreboard.add_cases(
  edit self,
  name: Name,
  element: Element,
  scored: [Case],
  selection: Selection,
) {
  claim @extends(old self, name, element, selection.cases_among(scored))

  for at, case in scored {
    invariant @extends(old self, name, element, selection.cases_among(scored[..at]))

    if not selection.has_ahead(case.days_ahead) { continue }
    @by_place.get_or_insert(name, Breakdown {}).add(case)
    @all_places.add(case)
    if element == :rain { @reliability.add(case) }
  }
}

fn Scoreboard.add_place(
  edit self,
  name: Name,
  element: Element,
  settled: [(Date, Settlement)],
  selection: Selection,
) {
  spec days = selection.within_dates(settled)
  claim @extends(old self, name, element, selection.cases_on(days))
  claim @unscored.extends(old @unscored, days)

  for at, (date, settlement) in settled {
    spec done = selection.within_dates(settled[..at])

    invariant @extends(old self, name, element, selection.cases_on(done))
    invariant @unscored.extends(old @unscored, done)

    if not selection.has_date(date) { continue }
    @unscored.add(settlement.unscored)
    @add_cases(name, element, settlement.cases, selection)
  }
}

pub fn gather(kept: Ledger, element: Element, selection: Selection) -> Scoreboard {
  spec entries = kept.places.entry_list()
  spec days = entries.flat_map(entry => selection.days_at(kept, entry.key, element))
  spec is_full = selection == Selection { allow_missing: selection.allow_missing }

  // Each selected case is counted once for its place, once for all places and, if it's of rain,
  // once among the stated chances. Nothing else is.
  claim every name: Name {
    result.counted_at(name) == selection.cases_on(selection.days_at(kept, name, element))
  }

  claim result.all_places.total.counted == selection.cases_on(days)
  claim result.reliability.counted == if element == :rain { selection.cases_on(days) } else { [] }
  claim result.unscored.extends(Unscored {}, days)

  // A full report accounts for every stored prediction once: two for each edited case, one for
  // each case that was left alone, and the rest under their reasons.
  claim if is_full {
    totals = result.all_places.total
    2 * totals.edits.cases + totals.where_unedited.automatic.cases + result.unscored.total()
      == entries.sum(entry => entry.value.prediction_count(element))
  } by {
    totals_count_predictions(result.all_places.total)
    days_count_predictions(days)
  }

  var board = Scoreboard {}, settler = Settler(kept, element, selection.allow_missing)
  for name, place in kept.places {
    spec done = entries[..entries.size - _rest.size()].flat_map(
      entry => selection.days_at(kept, entry.key, element)
    )

    invariant every other: Name {
      board.counted_at(other)
        == if _rest.has(other) {
          []
        } else {
          selection.cases_on(selection.days_at(kept, other, element))
        }
    }

    invariant board.all_places.total.counted == selection.cases_on(done)
    invariant board.reliability.counted
      == if element == :rain { board.all_places.total.counted } else { [] }
    invariant board.unscored.extends(Unscored {}, done)
    invariant if is_full {
      done.sum(day => day.prediction_count()) == entries[..entries.size - _rest.size()].sum(
        entry => entry.value.prediction_count(element)
      )
    }

    prove identical(kept.places.get(name), place)
    if selection.has_place(name) {
      board.add_place(name, element, settler.settle(place), selection)
      prove if is_full {
        selection.days_at(kept, name, element).sum(day => day.prediction_count())
          == place.prediction_count(element)
      }
    }
  }

  board
}

proof fn totals_count_predictions(totals: Scores) {
  claim 2 * totals.edits.cases + totals.where_unedited.automatic.cases
    == totals.counted.sum(case => case.pair.prediction_count())
}

proof fn days_count_predictions(days: [Settlement]) {
  claim days.sum(day => day.prediction_count())
    == Selection {}.cases_on(days).sum(case => case.pair.prediction_count())
      + days.sum(day => day.unscored.late)
      + days.sum(day => day.unscored.unpaired_edits)
      + days.sum(day => day.unscored.awaiting_weather)
      + days.sum(day => day.unscored.awaiting_yesterday)
}
