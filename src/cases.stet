// Decides which predictions are scored, and against which rivals.
import time { Date }
import zone { Zone }
import ./calendar
import ./elements { Value }
import ./forecasts { Prediction, in_issue_order }

// An automatic prediction, and the last edit that was made while it stood.
pub data Pair { automatic: Prediction, edited: Prediction? }

// An edited pair dates from its edit, which is when its rivals were all there to choose from.
fn Pair.issued(self) -> Moment {
  claim result == if @edited is some(edited) { edited.issued } else { @automatic.issued }

  (@edited else @automatic).issued
}

// One contest among the rivals.
pub data Case { pair: Pair, days_ahead: Int, yesterday: Value, observed: Value }

// How many predictions aren't scored, for each reason.
pub data Unscored {
  late: Int = 0,
  unpaired_edits: Int = 0,
  awaiting_weather: Int = 0,
  awaiting_yesterday: Int = 0,
}

pub fn Unscored.add(edit self, more: Unscored) {
  @late += more.late
  @unpaired_edits += more.unpaired_edits
  @awaiting_weather += more.awaiting_weather
  @awaiting_yesterday += more.awaiting_yesterday
}

pub spec fn Unscored.total(self) -> Int {
  @late + @unpaired_edits + @awaiting_weather + @awaiting_yesterday
}

pub data Settlement { cases: List<Case>, unscored: Unscored }

// Whether these are the counts of `earlier`, with those of `days` added.
pub spec fn Unscored.extends(self, earlier: Unscored, days: [Settlement]) -> Bool {
  @late == earlier.late + days.sum(day => day.unscored.late)
    and @unpaired_edits == earlier.unpaired_edits + days.sum(day => day.unscored.unpaired_edits)
    and @awaiting_weather
      == earlier.awaiting_weather + days.sum(day => day.unscored.awaiting_weather)
    and @awaiting_yesterday
      == earlier.awaiting_yesterday + days.sum(day => day.unscored.awaiting_yesterday)
}

pub fn Pair.prediction_count(self) -> Int {
  if @edited is none { 1 } else { 2 }
}

pub spec fn Settlement.prediction_count(self) -> Int {
  @cases.sum(case => case.pair.prediction_count()) + @unscored.total()
}

fn on_time(predictions: [Prediction], day_began: Moment) -> [Prediction] {
  proved require in_issue_order(predictions)

  claim in_issue_order(result)
  claim result == predictions.filter(given => given.issued <= day_began)
  claim result.is_prefix_of(predictions)

  predictions[..predictions.partition_point(prediction => prediction.issued <= day_began)]
}

// Whether `automatic[at]` was the latest automatic prediction at this time.
fn was_standing(automatic: [Prediction], at: Int, then: Moment) -> Bool {
  automatic[at].issued <= then and (at + 1 == automatic.size or then < automatic[at + 1].issued)
}

spec fn share_no_prediction(a: Pair, b: Pair) -> Bool {
  a.automatic != b.automatic and (a.edited is none or a.edited != b.edited)
}

fn pair_up(automatic: [Prediction], edits: [Prediction]) -> List<Pair> {
  proved require in_issue_order(automatic)

  claim result.size == automatic.size
  claim every at, pair in result { pair.automatic == automatic[at] }
  claim every pair in result {
    pair.edited == edits.last_where(edited => was_latest(pair.automatic, automatic, edited.issued))
  }

  claim every j in 0..result.size {
    every i in 0..j { share_no_prediction(result[i], result[j]) }
  }

  List.filled_by(automatic.size, at => Pair {
    automatic: automatic[at],
    edited: edits.last_where(edited => was_standing(automatic, at, edited.issued)),
  })
}

// Whether `standing` was the latest of the automatic predictions at this time.
spec fn was_latest(standing: Prediction, automatic: [Prediction], then: Moment) -> Bool {
  standing.issued <= then and not any other in automatic { standing.issued < other.issued <= then }
}

// The pairs that are to be scored once their weather is in: each timely automatic prediction, with
// the last timely edit that was made while it stood.
spec fn due_pairs(automatic: [Prediction], edits: [Prediction], day_began: Moment) -> [Pair] {
  automatic.filter(standing => standing.issued <= day_began).map(standing => Pair {
    automatic: standing,
    edited: edits.last_where(
      edited => edited.issued <= day_began and was_latest(standing, automatic, edited.issued)
    ),
  })
}

spec fn yesterday_of(pair: Pair, local: Zone, weather: Map<Date, Value>) -> Value? {
  weather.get(try calendar.yesterday_at(pair.issued(), local))
}

// Settles the predictions of one element for one date. `weather` has that element's value on each
// day that has enough readings, as `Station.observed` judges.
pub fn settle(
  automatic: [Prediction],
  edits: [Prediction],
  date: Date,
  local: Zone,
  weather: Map<Date, Value>,
) -> Settlement {
  proved require in_issue_order(automatic) and in_issue_order(edits)
  spec due = due_pairs(automatic, edits, local.start_of_day(date))

  // A pair is scored exactly when its day and its yesterday both have weather.
  claim result.cases.map(case => case.pair)
    == due.filter(pair => weather.has(date) and yesterday_of(pair, local, weather) is not none)
  claim every case in result.cases {
    case.days_ahead == calendar.days_ahead(case.pair.issued(), date, local)
  }

  // A forecast issued after its day began is never scored.
  claim every case in result.cases {
    case.pair.automatic.issued <= local.start_of_day(date)
      and (if case.pair.edited is some(edited) { edited.issued <= local.start_of_day(date) })
  }

  // Nothing stands in for a day that has no weather.
  claim every case in result.cases { weather.get(date) == case.observed }
  claim every case in result.cases {
    calendar.yesterday_at(case.pair.issued(), local) is some(day)
      and weather.get(day) == case.yesterday
  }

  // No prediction is scored twice, and each that isn't scored is counted under a reason.
  claim every j in 0..result.cases.size {
    every i in 0..j {
      share_no_prediction(result.cases[i].pair, result.cases[j].pair)
    }
  }

  claim automatic.size + edits.size == result.prediction_count()

  // Each reason is the true one. With the sum above, these leave only one count of unpaired edits.
  claim result.unscored.late
    == (automatic + edits).count(given => given.issued > local.start_of_day(date))
  claim result.unscored.awaiting_weather
    == if weather.has(date) { 0 } else { due.sum(pair => pair.prediction_count()) }
  claim result.unscored.awaiting_yesterday
    == due
      .filter(pair => weather.has(date) and yesterday_of(pair, local, weather) is none)
      .sum(pair => pair.prediction_count())

  day_began = local.start_of_day(date)
  timely_edits = on_time(edits, day_began)
  pairs = pair_up(on_time(automatic, day_began), timely_edits)
  prove pairs.size == due.size
  prove every at, pair in pairs { pair.automatic == due[at].automatic }
  prove every at, pair in pairs { pair.edited == due[at].edited }
  prove pairs == due
  var cases = List<Case>()
  var unscored = Unscored {
    late: automatic.size - pairs.size + edits.size - timely_edits.size,
    unpaired_edits: timely_edits.size - pairs.count(pair => pair.edited is not none),
  }

  for at, pair in pairs {
    invariant every case in cases {
      every later in at..pairs.size { share_no_prediction(case.pair, pairs[later]) }
    }

    invariant every j in 0..cases.size {
      every i in 0..j { share_no_prediction(cases[i].pair, cases[j].pair) }
    }

    invariant at + pairs[..at].count(done => done.edited is not none)
      == cases.sum(case => case.pair.prediction_count())
        + unscored.awaiting_weather
        + unscored.awaiting_yesterday

    observed = weather.get(date) else {
      unscored.awaiting_weather += pair.prediction_count()
      continue
    }

    if calendar.yesterday_at(pair.issued(), local) is some(day)
        and weather.get(day) is some(yesterday) {
      days_ahead = calendar.days_ahead(pair.issued(), date, local)
      cases.push(Case { pair, days_ahead, yesterday, observed })
    } else {
      unscored.awaiting_yesterday += pair.prediction_count()
    }
  }

  Settlement { cases, unscored }
}
