// Compares what the commands print with the slow model, on random worlds.
import random
import server/scenarios
import ../main { on_machine }
import ../model { Town, World }
import ../model_output { Focus }
import ../model_verdict
import ./commands { Batch, expect_untouched, output_of, summary, with_ledger }

// The files of a world, or of a part of one.
fn batch_of(world: World, printed: Text, edit rng: random.Rng, towns: [Town] = Town.all) -> Batch {
  Batch {
    places: model.places_file(towns, edit rng),
    forecasts: world.forecasts_file(edit rng),
    readings: world.observations_file(edit rng),
    summary: printed,
  }
}

// Returns a world that has lost about one reading in `rarity`, and the batch that loads it.
fn world_with_gaps(rarity: Int, edit rng: random.Rng) -> (World, Batch) {
  var world = model.random_world(edit rng)
  world.observations.retain(_ => rng.below(rarity) > 0)
  (world, batch_of(world, model_output.summary(World {}, world), edit rng))
}

fn expect_report_and_verdicts(world: World, focus: Focus) {
  expect model_output.squeezed(output_of(focus.command("report ledger")))
    == model_output.report(world, focus)

  edits = model_verdict.edits_in(world, focus)
  for heading in ["ahead", "place", "forecaster"] {
    expect model_output.squeezed(output_of(focus.command("verdict ledger --by {heading}")))
      == model_verdict.lines(edits, heading)
  }
}

// What the report and the verdict print about rain, which comes last in each.
fn rain_answers(focus: Focus) -> List<List<Text>> {
  ["report ledger", "verdict ledger --by place"].map(command => {
    lines = model_output.squeezed(output_of(focus.command(command)))
    first = lines.find_where(line => line.starts_with("== Rain") or line.starts_with("rain "))
      else panic("rain is always shown")
    copy lines[first..]
  })
}

test "each summary, report and verdict matches the model, as rows arrive in any order" (seed: u64)
    with scenarios {
  on_machine(() => {
    var rng = random.new(seed), towns = Town.all.map(town => town), known = World {}
    rng.shuffle(edit towns)
    world = model.random_world(edit rng)
    for run, part in world.dealt(towns, runs: 4, edit rng) {
      later = World {
        issues: known.issues + part.issues,
        observations: known.observations + part.observations,
      }

      batch =
        batch_of(part, model_output.summary(known, later), edit rng, towns.first_items(run + 1))
      batch.load("--observations readings.csv --forecasts forecasts.csv --places places.csv")
      expect_report_and_verdicts(later, Focus {})
      known = later
    }

    // Loading it all again changes nothing.
    again = batch_of(world, summary(), edit rng)
    expect_untouched("ledger", () => again.load())

    (town, day, ahead) = (towns[rng.below(3)], rng.between(2, 3), rng.below(3))
    for focus in [Focus { town }, Focus { day }, Focus { ahead }, Focus { town, day, ahead }] {
      expect_report_and_verdicts(world, focus)
    }
  })
}

test "each allowance matches the model, where stations drop a few hours a day" (seed: u64)
    with scenarios {
  var rng = random.new(seed)
  (world, batch) = world_with_gaps(rarity: 12, edit rng)
  with_ledger(batch, () => {
    for allow_missing in 0..=3 { expect_report_and_verdicts(world, Focus { allow_missing }) }

    (town, day, ahead) = (Town.all[rng.below(3)], rng.between(2, 3), rng.below(3))
    expect_report_and_verdicts(world, Focus { town, day, ahead, allow_missing: rng.between(1, 3) })
  })
}

test "no answer about rain depends on the allowance" (seed: u64) with scenarios {
  var rng = random.new(seed)
  (_, batch) = world_with_gaps(rarity: 40, edit rng)
  with_ledger(batch, () => {
    strict = rain_answers(Focus {})
    for allow_missing in 0..=3 { expect rain_answers(Focus { allow_missing }) == strict }
  })
}
