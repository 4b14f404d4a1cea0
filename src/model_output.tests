// What the commands should print for one of the model's worlds.
import ./elements { Element }
import ./model { Contest, Outcome, Town, World }

// Drops blank lines and the padding of columns, which the model doesn't work out.
pub fn squeezed(output: Str) -> List<Text> {
  output.lines().filter(line => not line.is_blank()).map(line => line.words().list().join(" "))
}

pub fn summary(earlier: World, later: World) -> Text {
  var settled = 0, revised = 0, withdrawn = 0
  for element in Element.all {
    former = earlier.outcomes(element)
    for at, outcome in later.outcomes(element) {
      (was, now) = (former[at].contests, outcome.contests)
      settled += now.count(c => not was.any(other => other.hour == c.hour))
      revised += now.count(c => was.any(other => other.hour == c.hour and other != c))
      withdrawn += was.count(c => not now.any(other => other.hour == c.hour))
    }
  }

  added = later.issues.size - earlier.issues.size
  "Stored {added} new {if added == 1 { "forecast" } else { "forecasts" }}. "
    + "Cases: {settled} settled, {revised} revised, {withdrawn} withdrawn.\n"
}

// Rounds a half away from 0.
pub fn quotient(total: Int, count: Int, places: Int, plus: Str = "") -> Text {
  scale = 10.pow(places)
  units = (2 * total.abs() * scale + count) / (2 * count)
  "{if total < 0 and units > 0 { "-" } else { plus }}{units / scale}.{(units % scale).zero_pad(places)}"
}

fn score(contests: [Contest], element: Element, rival: fn(Contest) -> Int) -> Text {
  errors = contests.map(c => rival(c) - c.truth)
  n = errors.size
  if element == :rain {
    "{quotient(errors.sum(e => e * e), n * 10_000, 3)} ({quotient(errors.sum(), n, 1, "+")})"
  } else {
    "{quotient(errors.sum(e => e.abs()), n * 100, 2)} ({quotient(errors.sum(), n * 100, 2, "+")})"
  }
}

// Takes contests that were all edited, or all left alone.
fn score_cells(contests: [Contest], element: Element) -> Text {
  rivals =
    "{score(contests, element, c => c.automatic)} {score(contests, element, c => c.yesterday)}"
  if not contests[0].is_edited() { return "{contests.size} {rivals}" }

  (won, lost) = (contests.count(c => c.gain() > 0), contests.count(c => c.gain() < 0))
  gain = if element == :rain {
    contests.sum(c => c.gain())
  } else {
    contests.sum(c => (c.automatic - c.truth).abs() - (c.published - c.truth).abs())
  }

  verdict = ["hurt", "tied", "helped"][gain.sign() + 1]
  "{contests.size} {score(contests, element, c => c.published)} {rivals} {won} {lost} {verdict}"
}

fn place_rows(label: Str, contests: [Contest], element: Element) -> List<Text> {
  groups = contests.group_by(c => c.ahead)
  var rows =
    groups.keys().sorted().map(ahead => "{label} {ahead} {score_cells(groups[ahead], element)}")
  if groups.size > 1 { rows.push("{label} all {score_cells(contests, element)}") }
  rows
}

fn score_rows(outcomes: [Outcome], element: Element, is_edited: Bool) -> List<Text> {
  var rows = List<Text>(), everywhere = List<Contest>(), towns_shown = 0
  for town in Town.all {
    contests = outcomes
      .filter(outcome => outcome.town == town)
      .flat_map(outcome => outcome.contests)
      .filter(c => c.is_edited() == is_edited)
    if not contests.is_empty() { towns_shown += 1 }
    rows += place_rows(town.name, contests, element)
    everywhere += contests
  }

  if towns_shown > 1 { rows + place_rows("(all)", everywhere, element) } else { rows }
}

fn came_true(contests: [Contest]) -> Text {
  if contests.is_empty() { return "-" }
  wet = contests.count(c => c.truth == 100)
  "{wet}/{contests.size} {quotient(100 * wet, contests.size, 1)}%"
}

fn chance_rows(contests: [Contest]) -> List<Text> {
  Set.of(contests.flat_map(c => [c.published, c.automatic])).keys().sorted().map(percent => {
    edits = contests.filter(c => c.is_edited() and c.published == percent)
    replaced = contests.filter(c => c.is_edited() and c.automatic == percent)
    left_alone = contests.filter(c => not c.is_edited() and c.automatic == percent)
    "{percent}% {came_true(edits)} {came_true(replaced)} {came_true(left_alone)}"
  })
}

fn unscored_rows(outcomes: [Outcome]) -> List<Text> {
  rows: List<Text> = [
    "{outcomes.sum(o => o.no_weather)} awaiting a complete day of readings",
    "{outcomes.sum(o => o.no_yesterday)} awaiting the readings of the day before issue",
    "{outcomes.sum(o => o.late)} issued after the day began",
    "{outcomes.sum(o => o.dropped_edits)} edited again, or edited before any automatic forecast",
  ]
  rows.filter(row => not row.starts_with("0 "))
}

fn under(headings: List<Text>, rows: List<Text>) -> List<Text> {
  if rows.is_empty() { [] } else { headings + rows }
}

fn section(outcomes: [Outcome], element: Element) -> List<Text> {
  edited = under(
    ["Forecasts that were edited", "place ahead cases edited automatic yesterday won lost edits"],
    score_rows(outcomes, element, is_edited: true),
  )
  left_alone = under(
    ["Forecasts that were left alone", "place ahead cases automatic yesterday"],
    score_rows(outcomes, element, is_edited: false),
  )
  chances = under(
    [
      "How often each stated chance came true",
      "chance edited automatic (same cases) automatic (left alone)",
    ],
    if element == :rain { chance_rows(outcomes.flat_map(o => o.contests)) } else { [] },
  )
  unscored = under(["Predictions that aren't scored"], unscored_rows(outcomes))
  body = edited + left_alone + chances + unscored
  if body.is_empty() { ["No predictions."] } else { body }
}

table title(element: Element) -> Str {
  :high => "== High temperature: mean absolute error (and bias), in °C"
  :low  => "== Low temperature: mean absolute error (and bias), in °C"
  :rain => "== Rain: Brier score (and bias, in percentage points)"
}

// The options that a report and a verdict share.
pub data Focus {
  town: Town? = none,
  day: Int? = none,
  ahead: Int? = none,
  allow_missing: Int? = none,
}

pub fn Focus.command(self, start: Str) -> Text {
  var line: Text = start
  if @town is some(town) { line.add(" --place {town.name}") }
  if @day is some(day) {
    line.add(" --from {model.date_of(day)} --to {model.date_of(day)}")
  }

  if @ahead is some(days) { line.add(" --ahead {days}") }
  if @allow_missing is some(hours) { line.add(" --allow-missing {hours}") }
  line
}

pub fn Focus.outcomes(self, world: World, element: Element) -> List<Outcome> {
  var outcomes = world.outcomes(element, @allow_missing else 0)
  if @town is some(town) { outcomes.retain(o => o.town == town) }
  if @day is some(day) { outcomes.retain(o => o.day == day) }
  if @ahead is some(days) {
    for edit outcome in outcomes { outcome.contests.retain(c => c.ahead == days) }
  }

  outcomes
}

pub fn report(world: World, focus: Focus) -> List<Text> {
  var lines = List<Text>()
  for element in Element.all {
    lines.push(title(element))
    lines += section(focus.outcomes(world, element), element)
  }

  lines
}
