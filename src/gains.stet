// What edits gained over the automatic forecast, and whether that's more than luck.
import big { Integer }
import time { Date }
import ./calendar { Week }
import ./cases { Case }
import ./elements { Element }
import ./scores

// What one edit gained, and the week that it forecast. The amount is in hundredths of a degree, or
// ten-thousandths of a Brier score.
pub data Gain { week: Week, amount: Int }

pub spec fn Gain.is_of(self, case: Case, date: Date, element: Element) -> Bool {
  (automatic, edited) = (case.pair.automatic.value, scores.published(case))
  @week == calendar.week_of(date)
    and @amount == match element {
      :high | :low => scores.distance(automatic, case) - scores.distance(edited, case)
      :rain => scores.squared_miss(automatic, case) - scores.squared_miss(edited, case)
    }
}

pub fn Gain.of(case: Case, date: Date, element: Element) -> Gain {
  claim result.is_of(case, date, element)

  edited = case.pair.edited else panic("only an edited case has a gain")
  before = scores.penalty_of(case.pair.automatic.value, case, element)
  after = scores.penalty_of(edited.value, case, element)
  Gain { week: calendar.week_of(date), amount: before - after }
}

// One weather system fools many places for days, so luck is judged by each week's total.
pub type Tally {
  pub readonly cases: Int = 0,
  pub readonly total: Int = 0,
  pub readonly by_week: Map<Week, Int> = Map(),
  pub readonly counted: ProofOnly<List<Gain>> = proof_only([]),
}
  claim @cases == @counted.size
  claim @total == @counted.sum(gain => gain.amount)
  claim @total == @by_week.values().sum()
  // It has just the weeks that have a case, each with the total of its own gains.
  claim every week: Week {
    @by_week.has(week) == @counted.any(gain => gain.week == week)
  }
  claim every week: Week {
    (@by_week.get(week) else 0)
      == @counted.filter(gain => gain.week == week).sum(gain => gain.amount)
  }

pub fn Tally.new() -> Tally { Tally {} }

pub fn Tally.add(edit self, gain: Gain) {
  claim @counted == old @counted + [gain]

  @counted = proof_only(@counted + [gain])
  @cases += 1
  @total += gain.amount
  @by_week.get_or_insert(gain.week, 0) += gain.amount
}

const fewest_weeks = 6

// This is W × Q − T², for W weeks whose totals add up to T, and whose squares add up to Q.
fn Tally.spread(self) -> Integer {
  claim result.value()
    == @by_week.size * @by_week.values().sum(total => total * total) - @total * @total

  var squares = Integer.from_int(0)
  for total in @by_week.values() { squares = squares.add(square(total)) }
  squares.mul_int(@by_week.size).sub(square(@total))
}

fn square(number: Int) -> Integer { Integer.from_int(number).mul_int(number) }

pub table Verdict | label: Str {
  too_few         | "too few"
  better          | "better"
  worse           | "worse"
  unclear         | "unclear"
}

// Whether |T| / N > 2.5 × √((W × Q − T²) / (W − 1)) / N, for these weekly totals.
spec fn is_beyond_margin(totals: [Int]) -> Bool {
  (w, t, q) = (totals.size, totals.sum(), totals.sum(total => total * total))
  100 * t * t * (w - 1) > 625 * (w * q - t * t)
}

pub fn Tally.verdict(self) -> Verdict {
  spec totals = @by_week.values()
  claim (result == :too_few) == (totals.size < 6)
  claim (result == :better) == (totals.size >= 6 and totals.sum() > 0 and is_beyond_margin(totals))
  claim (result == :worse) == (totals.size >= 6 and totals.sum() < 0 and is_beyond_margin(totals))

  // Nobody is called worse without an edit that lost, or better without one that won.
  claim if result == :worse {
    any gain in @counted { gain.amount < 0 }
  }

  claim if result == :better {
    any gain in @counted { gain.amount > 0 }
  }

  weeks = @by_week.size
  if weeks < fewest_weeks { return :too_few }

  // The total's margin is 5/2 × √(spread / (weeks − 1)). Squaring both keeps to whole numbers.
  if square(@total).mul_int(4 * (weeks - 1)).compare(@spread().mul_int(25)) <= 0 { return :unclear }
  if @total > 0 { :better } else { :worse }
}

// Returns twice the total's margin, rounded down, or none if there are too few weeks. Dividing that
// by an even number and rounding to the nearest gives what the exact margin would.
pub fn Tally.doubled_margin(self) -> Int? {
  weeks = @by_week.size
  if weeks < fewest_weeks { return none }
  squared = @spread().mul_int(25).div_rem_floor(Integer.from_int(weeks - 1))
    else panic("there's more than one week")
  squared.quotient.magnitude.sqrt().to_integer().to_int()
    else panic("it's under 6 times the sizes of the gains together")
}
