import ./elements { dry, wet }
import ./samples { case_of }

// Takes each case's automatic and edited value. What's observed is always 0.
fn scores_of(contests: [(Value, Value)]) -> Scores {
  var totals = Scores()
  for (automatic, edited) in contests {
    totals.add(case_of(automatic, edited, yesterday: 0, observed: 0))
  }

  totals
}

test "one large miss outweighs two small ones for rain, but not for a temperature" {
  temperature = each(Element.high, :low)
  bold_edits = scores_of([(0.4, 0), (0.4, 0.7)])
  expect effect_of_edits(bold_edits, temperature) == "helped"
  expect effect_of_edits(bold_edits, :rain) == "hurt"

  cautious_edits = scores_of([(0, 0.4), (0.7, 0.4)])
  expect effect_of_edits(cautious_edits, temperature) == "hurt"
  expect effect_of_edits(cautious_edits, :rain) == "helped"

  expect effect_of_edits(scores_of([(0.3, 0), (0.4, 0.7)]), temperature) == "tied"
  expect effect_of_edits(scores_of([(0.3, 0), (0.4, 0.5)]), :rain) == "tied"
}

test "a mean is rounded to the nearest, and a half away from 0" {
  errors = Errors { cases: 2, signed: -3, absolute: 5, squared: 10 }
  expect error_and_bias(errors, :high) == "0.03 (-0.02)"
  expect error_and_bias(errors, :rain) == "0.001  (-1.5)"
  expect error_and_bias(Errors { cases: 3, signed: -1, absolute: 1, squared: 1 }, :low)
    == "0.00 (+0.00)"
}

test "each column of stated chances has its own counts" {
  var reliability = Reliability()
  for observed in [wet, dry] { reliability.add(case_of(0.3, 1, dry, observed)) }
  for observed in [wet, wet, dry] { reliability.add(case_of(0.3, none, dry, observed)) }
  reliability.add(case_of(0.05, 0.3, dry, dry))
  expect reliability_table(reliability) == """

    How often each stated chance came true
    chance      edited  automatic (same cases)  automatic (left alone)
    5%               -              0/1   0.0%                       -
    30%     0/1   0.0%              1/2  50.0%              2/3  66.7%
    100%    1/2  50.0%                       -                       -

    """
}

test "each count of unscored predictions stands beside its own reason" {
  unscored = Unscored { late: 1, unpaired_edits: 2, awaiting_weather: 3, awaiting_yesterday: 4 }
  expect unscored_list(unscored) == """

    Predictions that aren't scored
      3 awaiting a complete day of readings
      4 awaiting the readings of the day before issue
      1 issued after the day began
      2 edited again, or edited before any automatic forecast

    """
}
