// Gathers the gains of a ledger's edited cases into the verdict's groups.
import time { Date }
import ./cases { Case }
import ./elements { Element }
import ./gains { Gain, Tally }
import ./ledger { Ledger, Name, Place }
import ./scoreboard { Selection }

pub type Grouping = ahead | place | forecaster

// A group isn't known by its label, since a real name may look like one.
pub type Group = days_ahead(Int) | named(Name) | unnamed

// An edited case, with its group and what it gained.
pub data Entry { case: Case, group: Group, gain: Gain }

// The gains for one element.
pub type Standings {
  pub readonly by_group: Map<Group, Tally> = Map(),
  pub readonly all: Tally = Tally(),
}

fn Standings.add(edit self, entry: Entry) {
  @by_group.get_or_insert(entry.group, Tally()).add(entry.gain)
  @all.add(entry.gain)
}

fn Grouping.group_of(self, name: Name, place: Place, date: Date, case: Case) -> Group {
  match self {
    :ahead => :days_ahead(case.days_ahead)
    :place => :named(name)
    :forecaster => if case.pair.edited is some(edited)
        and place.forecasters.get((date, edited.issued)) is some(forecaster) {
      :named(forecaster)
    } else {
      :unnamed
    }
  }
}

fn entries_at(
  kept: Ledger,
  name: Name,
  place: Place,
  element: Element,
  selection: Selection,
  grouping: Grouping,
) -> List<Entry> {
  if not selection.has_place(name) { return [] }
  kept.settle(place, element).flat_map(((date, settlement)) => {
    settlement.cases
      .filter(
        case => selection.has_date(date)
          and selection.has_ahead(case.days_ahead)
          and case.pair.edited is not none
      )
      .map(case => Entry {
        case,
        group: grouping.group_of(name, place, date, case),
        gain: Gain.of(case, date, element),
      })
  })
}

pub fn gather(
  kept: Ledger,
  element: Element,
  selection: Selection,
  grouping: Grouping,
) -> Standings {
  var standings = Standings {}
  for name, place in kept.places {
    for entry in entries_at(kept, name, place, element, selection, grouping) {
      standings.add(entry)
    }
  }

  standings
}
