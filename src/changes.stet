// What a run did to the scores.
import time { Date }
import ./cases { Case }
import ./elements { Element }
import ./ledger { Ledger, Name }

// These count cases. One is revised by a corrected reading or a newly loaded edit.
pub data Changes { settled: Int = 0, revised: Int = 0, withdrawn: Int = 0 }

// A case is known by its date, and by when its automatic forecast was issued.
fn scored_cases(kept: Ledger, name: Name, element: Element) -> Map<(Date, Moment), Case> {
  var scored = Map<(Date, Moment), Case>()
  place = kept.places.get(name) else return scored
  for (date, settlement) in kept.settle(place, element) {
    for case in settlement.cases { scored[(date, case.pair.automatic.issued)] = case }
  }

  scored
}

pub fn between(earlier: Ledger, later: Ledger) -> Changes {
  var changes = Changes {}
  for name, _ in later.places {
    for element in Element.all {
      was = scored_cases(earlier, name, element)
      now = scored_cases(later, name, element)
      changes.settled += now.count((key, _) => not was.has(key))
      changes.revised += now.count((key, case) => was.get(key) is some(former) and former != case)
      changes.withdrawn += was.count((key, _) => not now.has(key))
    }
  }

  changes
}
