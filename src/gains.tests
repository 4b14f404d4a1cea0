import ./elements { dry, wet }
import ./samples { case_of, on }

// Has one case in each week.
fn tally_of(amounts: [Int]) -> Tally {
  var tally = Tally()
  for week, amount in amounts { tally.add(Gain { week, amount }) }
  tally
}

test "a gain is in absolute error for a temperature, and in Brier score for rain" {
  date = on("2026-01-10")
  expect Gain.of(case_of(5, 1, yesterday: 0, observed: 2), date, each(:high, :low)).amount == 200
  expect Gain.of(case_of(0.5, 0.7, dry, wet), date, :rain).amount == 1600
  expect Gain.of(case_of(0.5, 0.7, dry, dry), date, :rain).amount == -2400
}

test "five weeks are too few however many cases they have, and a week that gained nothing counts" {
  var tally = Tally()
  for number in 0..500 { tally.add(Gain { week: number % 5, amount: 1 }) }
  expect (tally.verdict(), tally.doubled_margin()) == (:too_few, none)

  tally.add(Gain { week: 5, amount: 0 })
  expect (tally.verdict(), tally.doubled_margin()) == (:better, 500)
}

test "a gain that equals its margin is unclear, and the least bit more isn't, at any size" {
  (sign, beyond) = each((1, Verdict.better), (-1, Verdict.worse))
  scale = each(100, 100_000_000_000_000_000)
  var amounts = [4, 3, 2, 1, 0, 0].map(amount => sign * scale * amount)
  expect tally_of(amounts).doubled_margin() == 20 * scale
  expect tally_of(amounts).verdict() == :unclear

  amounts[5] = sign
  expect tally_of(amounts).verdict() == beyond
}

test "weeks that are all alike leave no margin" {
  (amount, verdict) = each((1, Verdict.better), (0, Verdict.unclear), (-1, Verdict.worse))
  tally = tally_of(List.filled(6, amount))
  expect (tally.verdict(), tally.doubled_margin()) == (verdict, 0)
}
