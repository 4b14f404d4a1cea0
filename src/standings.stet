// Gathers the gains of a ledger's edited cases into the verdict's groups.
import time { Date }
import ./cases { Case, Settlement }
import ./elements { Element }
import ./gains { Gain, Tally }
import ./ledger { Ledger, Name, Place }
import ./scoreboard { Selection }
import ./scores
import ./settling { Settler, reference_settlements }

pub type Grouping = ahead | place | forecaster

// A group isn't known by its label, since a real name may look like one.
pub type Group = days_ahead(Int) | named(Name) | unnamed

// An edited case, with its group and what it gained.
pub data Entry { case: Case, group: Group, gain: Gain }

// The gains for one element.
pub type Standings {
  pub readonly by_group: Map<Group, Tally> = Map(),
  pub readonly all: Tally = Tally(),
  pub readonly counted: ProofOnly<List<Entry>> = proof_only([]),
}
  // Each entry is counted once in its own group and once in all, and no group is empty.
  claim @all.counted == @counted.map(entry => entry.gain)
  claim every group: Group {
    (if @by_group.get(group) is some(tally) { tally.counted } else { [] })
      == @counted.filter(entry => entry.group == group).map(entry => entry.gain)
  }
  claim every _, tally in @by_group { tally.cases > 0 }

fn Standings.add(edit self, entry: Entry) {
  claim @counted == old @counted + [entry]

  @counted = proof_only(@counted + [entry])
  @by_group.get_or_insert(entry.group, Tally()).add(entry.gain)
  @all.add(entry.gain)
}

fn Standings.add_all(edit self, entries: [Entry]) {
  claim @counted == old @counted + entries

  for entry in entries { @add(entry) }
}

fn Grouping.group_of(self, name: Name, place: Place, date: Date, case: Case) -> Group {
  match self {
    :ahead => :days_ahead(case.days_ahead)
    :place => :named(name)
    :forecaster => if case.pair.edited is some(edited)
        and place.forecasters.get((date, edited.issued)) is some(forecaster) {
      :named(forecaster)
    } else {
      :unnamed
    }
  }
}

// Which of a ledger's cases are judged, and how they're grouped.
data Question { element: Element, selection: Selection, grouping: Grouping }

spec fn Question.is_entry_for(self, entry: Entry, name: Name, place: Place, date: Date) -> Bool {
  edited = entry.case.pair.edited else return false
  owner = place.forecasters.get((date, edited.issued))
  entry.gain.is_of(entry.case, date, @element) and match entry.group {
    :days_ahead(days) => @grouping == :ahead and days == entry.case.days_ahead
    :named(label) =>
      (@grouping == :place and label == name) or (@grouping == :forecaster and owner == label)
    :unnamed => @grouping == :forecaster and owner is none
  }
}

fn Question.entries_on(self, name: Name, place: Place, date: Date, scored: [Case]) -> List<Entry> {
  claim result.map(entry => entry.case) == scores.edited_of(@selection.cases_among(scored))
  claim every entry in result {
    scored.has(entry.case) and @is_entry_for(entry, name, place, date)
  }

  var entries = List<Entry>()
  for at, case in scored {
    invariant entries.map(entry => entry.case)
      == scores.edited_of(@selection.cases_among(scored[..at]))

    if case.pair.edited is none or not @selection.has_ahead(case.days_ahead) { continue }
    group = @grouping.group_of(name, place, date, case)
    entries.push(Entry { case, group, gain: Gain.of(case, date, @element) })
  }

  entries
}

spec fn Question.is_entry_among(
  self,
  entry: Entry,
  name: Name,
  place: Place,
  settled: [(Date, Settlement)],
) -> Bool {
  any (date, settlement) in settled {
    settlement.cases.has(entry.case) and @is_entry_for(entry, name, place, date)
  }
}

fn Question.entries_at(
  self,
  name: Name,
  place: Place,
  settled: [(Date, Settlement)],
) -> List<Entry> {
  claim result.map(entry => entry.case)
    == scores.edited_of(@selection.cases_on(@selection.within_dates(settled)))
  claim every entry in result { @is_entry_among(entry, name, place, settled) }

  var entries = List<Entry>()
  for at, (date, settlement) in settled {
    invariant entries.map(entry => entry.case)
      == scores.edited_of(@selection.cases_on(@selection.within_dates(settled[..at])))

    if @selection.has_date(date) { entries += @entries_on(name, place, date, settlement.cases) }
  }

  entries
}

pub fn gather(
  kept: Ledger,
  element: Element,
  selection: Selection,
  grouping: Grouping,
) -> Standings {
  spec places = kept.places.entry_list()

  // It counts the edited cases of the report that has the same options, and nothing else.
  claim if scoreboard.gather(kept, element, selection) returns board {
    result.counted.map(entry => entry.case) == scores.edited_of(board.all_places.total.counted)
  }

  // Each has the group, the week and the gain of its own case.
  claim every entry in result.counted {
    any name, place in kept.places {
      Question { element, selection, grouping }.is_entry_among(
        entry,
        name,
        place,
        reference_settlements(kept, place, element, selection.allow_missing),
      )
    }
  }

  question = Question { element, selection, grouping }
  var standings = Standings {}, settler = Settler(kept, element, selection.allow_missing)
  for name, place in kept.places {
    spec done = places[..places.size - _rest.size()].flat_map(
      one => selection.days_at(kept, one.key, element)
    )

    invariant standings.counted.map(entry => entry.case)
      == scores.edited_of(selection.cases_on(done))

    prove identical(kept.places.get(name), place)
    if selection.has_place(name) {
      settled = settler.settle(place)
      standings.add_all(question.entries_at(name, place, settled))
    }
  }

  standings
}
