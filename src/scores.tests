import ./samples { case_of }

test "a case that wasn't edited stays out of the edits' comparison" {
  var scores = Scores()
  scores.add(case_of(automatic: 5, edited: 3, yesterday: 0, observed: 2))
  scores.add(case_of(automatic: 3, edited: 1, yesterday: 2, observed: 2))
  scores.add(case_of(automatic: 9, edited: none, yesterday: 2, observed: 2))
  expect scores.edits == Errors { cases: 2, signed: 0, absolute: 200, squared: 20_000 }
  expect scores.where_edited == Baselines {
    automatic: Errors { cases: 2, signed: 400, absolute: 400, squared: 100_000 },
    yesterday: Errors { cases: 2, signed: -200, absolute: 200, squared: 40_000 },
  }

  expect scores.where_unedited.automatic.signed == 700
  expect (scores.edits_closer, scores.edits_further) == (1, 0)
}

test "each stated chance is counted for whoever stated it" {
  var reliability = Reliability()
  reliability.add(case_of(automatic: 0.3, edited: 0.6, yesterday: 0, observed: wet))
  reliability.add(case_of(automatic: 0.3, edited: none, yesterday: 1, observed: elements.dry))
  expect reliability.by_chance[0.3] == Frequencies {
    automatic_where_edited: Frequency { stated: 1, rained: 1 },
    automatic_where_unedited: Frequency { stated: 1, rained: 0 },
  }

  expect reliability.by_chance[0.6] == Frequencies { edits: Frequency { stated: 1, rained: 1 } }
}
