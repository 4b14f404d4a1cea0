// What a run did to the scores.
import time { Date }
import ./cases { Case }
import ./elements { Element }
import ./ledger { Ledger, Name }
import ./settling { Settler }

// These count cases. One is revised by a corrected reading, a newly loaded edit, or amending its
// place's station or zone.
pub data Changes { settled: Int = 0, revised: Int = 0, withdrawn: Int = 0 }

// A case is known by its date, and by when its automatic forecast was issued.
fn scored_cases(edit settler: Settler, name: Name) -> Map<(Date, Moment), Case> {
  var scored = Map<(Date, Moment), Case>()
  place = settler.kept.places.get(name) else return scored
  for (date, settlement) in settler.settle(place) {
    for case in settlement.cases { scored[(date, case.pair.automatic.issued)] = case }
  }

  scored
}

pub fn between(earlier: Ledger, later: Ledger) -> Changes {
  var changes = Changes {}
  for element in Element.all {
    var before_run = Settler(earlier, element), after_run = Settler(later, element)
    for name, _ in later.places {
      was = scored_cases(edit before_run, name)
      now = scored_cases(edit after_run, name)
      changes.settled += now.count((key, _) => not was.has(key))
      changes.revised += now.count((key, case) => was.get(key) is some(former) and former != case)
      changes.withdrawn += was.count((key, _) => not now.has(key))
    }
  }

  changes
}
