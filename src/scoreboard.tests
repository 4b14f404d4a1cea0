// Compares the whole path from CSV to exact totals with the model.
import random
import ./inputs
import ./model { Contest, Town, World }
import ./scores { Errors, Frequency }

fn loaded(world: World, edit rng: random.Rng) -> Ledger {
  var kept = Ledger(), listed = Map<Name, ledger.Site>()
  inputs.add_places(edit kept, edit listed, model.places_file(Town.all, edit rng))
  _ = inputs.add_forecasts(edit kept, world.forecasts_file(edit rng))
  inputs.add_observations(edit kept, world.observations_file(edit rng), model.time_at(200))
  kept
}

fn totals_of(contests: [Contest], rival: fn(Contest) -> Int) -> Errors {
  errors = contests.map(contest => rival(contest) - contest.truth)
  Errors {
    cases: errors.size,
    signed: errors.sum(),
    absolute: errors.sum(e => e.abs()),
    squared: errors.sum(e => e * e),
  }
}

fn expect_scores(actual: Scores, contests: [Contest]) {
  edited = contests.filter(c => c.is_edited())
  unedited = contests.filter(c => not c.is_edited())
  expect actual.edits == totals_of(edited, c => c.published)
  expect actual.where_edited.automatic == totals_of(edited, c => c.automatic)
  expect actual.where_edited.yesterday == totals_of(edited, c => c.yesterday)
  expect actual.where_unedited.automatic == totals_of(unedited, c => c.automatic)
  expect actual.where_unedited.yesterday == totals_of(unedited, c => c.yesterday)

  gains = edited.map(c => c.gain())
  expect actual.edits_closer == gains.count(gain => gain > 0)
  expect actual.edits_further == gains.count(gain => gain < 0)
}

fn expect_breakdown(actual: Breakdown, contests: [Contest]) {
  expect_scores(actual.total, contests)
  expect Set.of(actual.by_days_ahead.keys()) == Set.of(contests.map(c => c.ahead))
  for ahead, totals in actual.by_days_ahead {
    expect_scores(totals, contests.filter(c => c.ahead == ahead))
  }
}

fn frequency_of(contests: [Contest], stated: fn(Contest) -> Bool) -> Frequency {
  Frequency {
    stated: contests.count(stated),
    rained: contests.count(c => stated(c) and c.truth == 100),
  }
}

test "scores match the model, with every row loaded twice and in any order" (seed: u64) {
  var rng = random.new(seed)
  world = model.random_world(edit rng)
  kept = loaded(world, edit rng)
  for element in Element.all {
    board = gather(kept, element, Selection {})
    outcomes = world.outcomes(element)
    contests = outcomes.flat_map(outcome => outcome.contests)
    expect_breakdown(board.all_places, contests)
    for town in Town.all {
      expect_breakdown(
        board.by_place.get(town.name) else Breakdown {},
        outcomes.filter(outcome => outcome.town == town).flat_map(outcome => outcome.contests),
      )
    }

    expect board.unscored == Unscored {
      late: outcomes.sum(outcome => outcome.late),
      unpaired_edits: outcomes.sum(outcome => outcome.dropped_edits),
      awaiting_weather: outcomes.sum(outcome => outcome.no_weather),
      awaiting_yesterday: outcomes.sum(outcome => outcome.no_yesterday),
    }

    if element != :rain { continue }
    for percent in 0..9 {
      counts = board.reliability.by_chance.get(elements.Value.units(percent))
        else scores.Frequencies {}
      expect counts.edits == frequency_of(contests, c => c.is_edited() and c.published == percent)
      expect counts.automatic_where_edited
        == frequency_of(contests, c => c.is_edited() and c.automatic == percent)
      expect counts.automatic_where_unedited
        == frequency_of(contests, c => not c.is_edited() and c.automatic == percent)
    }
  }
}
