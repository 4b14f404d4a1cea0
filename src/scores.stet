// Running scores. Totals are exact, in hundredths of a degree or of a probability.
import ./cases { Case }
import ./elements { Value, wet }

// One rival's totals. An error is the prediction less the observation.
pub data Errors { cases: Int = 0, signed: Int = 0, absolute: Int = 0, squared: Int = 0 }

fn error_of(predicted: Value, case: Case) -> Int { predicted.units - case.observed.units }

fn Errors.add(edit self, error: Int) {
  @cases += 1
  @signed += error
  @absolute += error.abs()
  @squared += error * error
}

// The two rivals that every case has.
pub data Baselines { automatic: Errors = Errors {}, yesterday: Errors = Errors {} }

fn Baselines.add(edit self, case: Case) {
  @automatic.add(error_of(case.pair.automatic.value, case))
  @yesterday.add(error_of(case.yesterday, case))
}

// Forecasters choose what to edit, so the cases that they left alone are scored apart.
pub type Scores {
  pub readonly edits: Errors = Errors {},
  pub readonly where_edited: Baselines = Baselines {},
  pub readonly where_unedited: Baselines = Baselines {},
  pub readonly edits_closer: Int = 0,
  pub readonly edits_further: Int = 0,
}
  // Rivals that are shown side by side have the same number of cases.
  claim @edits.cases == @where_edited.automatic.cases
  claim @edits.cases == @where_edited.yesterday.cases
  claim @where_unedited.automatic.cases == @where_unedited.yesterday.cases

pub fn Scores.new() -> Scores { Scores {} }

pub fn Scores.add(edit self, case: Case) {
  // A case is counted once.
  claim @edits.cases + @where_unedited.automatic.cases
    == old @edits.cases + old @where_unedited.automatic.cases + 1

  edited = case.pair.edited else {
    @where_unedited.add(case)
    return
  }

  error = error_of(edited.value, case)
  @edits.add(error)
  @where_edited.add(case)

  gain = error_of(case.pair.automatic.value, case).abs() - error.abs()
  if gain > 0 { @edits_closer += 1 }
  if gain < 0 { @edits_further += 1 }
}

// How often a chance of rain was stated, and how often it then rained.
pub data Frequency { stated: Int = 0, rained: Int = 0 }

fn Frequency.add(edit self, case: Case) {
  @stated += 1
  if case.observed == wet { @rained += 1 }
}

pub data Frequencies {
  edits: Frequency = Frequency {},
  automatic_where_edited: Frequency = Frequency {},
  automatic_where_unedited: Frequency = Frequency {},
}

pub data Reliability { by_chance: Map<Value, Frequencies> = Map() }

// Takes a case of rain.
pub fn Reliability.add(edit self, case: Case) {
  edit automatic = @by_chance.get_or_insert(case.pair.automatic.value, Frequencies {})
  if case.pair.edited is some(edited) {
    automatic.automatic_where_edited.add(case)
    @by_chance.get_or_insert(edited.value, Frequencies {}).edits.add(case)
  } else {
    automatic.automatic_where_unedited.add(case)
  }
}
