// Running scores. Totals are exact, in hundredths of a degree or of a probability.
import ./cases { Case }
import ./elements { Element, Value, wet }

// One rival's totals. An error is the prediction less the observation.
pub data Errors { cases: Int = 0, signed: Int = 0, absolute: Int = 0, squared: Int = 0 }

fn error_of(predicted: Value, case: Case) -> Int { predicted.units - case.observed.units }

fn Errors.add(edit self, error: Int) {
  @cases += 1
  @signed += error
  @absolute += error.abs()
  @squared += error * error
}

// The total that rivals are ranked by.
pub fn Errors.penalty(self, element: Element) -> Int {
  match element.scoring {
    :absolute_error => @absolute
    :squared_error => @squared
  }
}

pub fn penalty_of(predicted: Value, case: Case, element: Element) -> Int {
  var errors = Errors {}
  errors.add(error_of(predicted, case))
  errors.penalty(element)
}

pub spec fn miss(predicted: Value, case: Case) -> Int { predicted.units - case.observed.units }

pub spec fn distance(predicted: Value, case: Case) -> Int {
  max(miss(predicted, case), -miss(predicted, case))
}

pub spec fn squared_miss(predicted: Value, case: Case) -> Int {
  miss(predicted, case) * miss(predicted, case)
}

spec fn Errors.are_totals_of(self, scored: [Case], rival: fn(Case) -> Value) -> Bool {
  @cases == scored.size
    and @signed == scored.sum(case => miss(rival(case), case))
    and @absolute == scored.sum(case => distance(rival(case), case))
    and @squared == scored.sum(case => squared_miss(rival(case), case))
}

// The two rivals that every case has.
pub data Baselines { automatic: Errors = Errors {}, yesterday: Errors = Errors {} }

fn Baselines.add(edit self, case: Case) {
  @automatic.add(error_of(case.pair.automatic.value, case))
  @yesterday.add(error_of(case.yesterday, case))
}

pub spec fn edited_of(all: [Case]) -> [Case] { all.filter(case => case.pair.edited is not none) }

spec fn unedited_of(all: [Case]) -> [Case] { all.filter(case => case.pair.edited is none) }

// The edit's value, if there was one.
pub spec fn published(case: Case) -> Value { (case.pair.edited else case.pair.automatic).value }

// Forecasters choose what to edit, so the cases that they left alone are scored apart.
pub type Scores {
  pub readonly edits: Errors = Errors {},
  pub readonly where_edited: Baselines = Baselines {},
  pub readonly where_unedited: Baselines = Baselines {},
  pub readonly edits_closer: Int = 0,
  pub readonly edits_further: Int = 0,
  pub readonly counted: ProofOnly<List<Case>> = proof_only([]),
}
  // Rivals that are shown side by side are totaled over the very same cases, each of them once.
  claim @edits.are_totals_of(edited_of(@counted), case => published(case))
  claim @where_edited.automatic.are_totals_of(
    edited_of(@counted),
    case => case.pair.automatic.value,
  )
  claim @where_edited.yesterday.are_totals_of(edited_of(@counted), case => case.yesterday)
  claim @where_unedited.automatic.are_totals_of(
    unedited_of(@counted),
    case => case.pair.automatic.value,
  )
  claim @where_unedited.yesterday.are_totals_of(unedited_of(@counted), case => case.yesterday)
  claim @edits_closer == @counted.count(
    case => distance(published(case), case) < distance(case.pair.automatic.value, case)
  )
  claim @edits_further == @counted.count(
    case => distance(published(case), case) > distance(case.pair.automatic.value, case)
  )
  // So they have the same number of cases.
  claim @edits.cases == @where_edited.automatic.cases
  claim @edits.cases == @where_edited.yesterday.cases
  claim @where_unedited.automatic.cases == @where_unedited.yesterday.cases

pub fn Scores.new() -> Scores { Scores {} }

pub fn Scores.add(edit self, case: Case) {
  // A case is counted once.
  claim @counted == old @counted + [case]
  claim @edits.cases + @where_unedited.automatic.cases
    == old @edits.cases + old @where_unedited.automatic.cases + 1

  @counted = proof_only(@counted + [case])
  edited = case.pair.edited else {
    @where_unedited.add(case)
    return
  }

  error = error_of(edited.value, case)
  @edits.add(error)
  @where_edited.add(case)

  gain = error_of(case.pair.automatic.value, case).abs() - error.abs()
  if gain > 0 { @edits_closer += 1 }
  if gain < 0 { @edits_further += 1 }
}

// How often a chance of rain was stated, and how often it then rained.
pub data Frequency { stated: Int = 0, rained: Int = 0 }

fn Frequency.add(edit self, case: Case) {
  @stated += 1
  if case.observed == wet { @rained += 1 }
}

spec fn Frequency.is_count_of(self, all: [Case], was_stated: fn(Case) -> Bool) -> Bool {
  @stated == all.count(was_stated)
    and @rained == all.count(case => was_stated(case) and case.observed == 1)
}

pub data Frequencies {
  edits: Frequency = Frequency {},
  automatic_where_edited: Frequency = Frequency {},
  automatic_where_unedited: Frequency = Frequency {},
}

pub type Reliability {
  pub readonly by_chance: Map<Value, Frequencies> = Map(),
  pub readonly counted: ProofOnly<List<Case>> = proof_only([]),
}
  // Each chance is counted for whoever stated it, once for each case.
  claim every chance: Value {
    counts = @by_chance.get(chance) else Frequencies {}
    counts.edits.is_count_of(@counted, case => case.pair.edited?.value == chance)
      and counts.automatic_where_edited.is_count_of(
        edited_of(@counted),
        case => case.pair.automatic.value == chance,
      )
      and counts.automatic_where_unedited.is_count_of(
        unedited_of(@counted),
        case => case.pair.automatic.value == chance,
      )
  }

pub fn Reliability.new() -> Reliability { Reliability {} }

// Takes a case of rain.
pub fn Reliability.add(edit self, case: Case) {
  claim @counted == old @counted + [case]

  @counted = proof_only(@counted + [case])
  edit automatic = @by_chance.get_or_insert(case.pair.automatic.value, Frequencies {})
  if case.pair.edited is some(edited) {
    automatic.automatic_where_edited.add(case)
    @by_chance.get_or_insert(edited.value, Frequencies {}).edits.add(case)
  } else {
    automatic.automatic_where_unedited.add(case)
  }
}
