// The text of the `report` command.
import time
import ./anatomy
import ./bridges { Bridge }
import ./closures { Closure, History }
import ./comparison { Comparison }
import ./numbers
import ./spans
import ./time_columns
import ./travels { typical_seconds }
import ./trends
import ./verdicts { Change, Verdict }
import ./weather { Weather }
import ./wording

// As many as fit across a terminal.
const months_shown = 12

// A wind that's exceeded in one travel of twenty.
const strong_wind_percentile = 95

// A temperature that one travel in twenty is below.
const cold_percentile = 5

pub data Study {
  bridge: Bridge,
  history: History,
  comparisons: List<Comparison>,
  has_thermometer: Bool,
}

pub fn text(studies: [Study], by_kind: Bool = false) -> Text {
  ([findings(studies)] + studies.map(study => bridge_section(study, by_kind))).join("\n")
}

fn findings(studies: [Study]) -> Text {
  slowing = finding_rows(studies, [:slowing])
  watched = finding_rows(studies, [:jumped, :no_wind, :no_temperature, :erratic, :unclear])

  var text = if not slowing.is_empty() {
    "Slowing down\n" + wording.indented_table(slowing, "llrrrl")
  } else if studies.all(study => study.comparisons.all(it => it.trend.verdict() is :too_few)) {
    "Too few travels to tell what's slowing down: that takes {trends.least_weeks} weeks, in {trends.least_months} months.\n"
  } else {
    "No movement was found to be gradually slowing down.\n"
  }

  if not watched.is_empty() {
    text.add("\nTo watch\n" + wording.indented_table(watched, "llrrrl"))
  }

  text
}

// The movements that have one of these verdicts, with the most serious first.
fn finding_rows(studies: [Study], verdicts: [Verdict]) -> List<List<Text>> {
  var found = List<(Int, F64, List<Text>)>()
  for study in studies {
    for compared in study.comparisons {
      verdict = compared.trend.verdict()
      rank = verdicts.find(verdict) else continue
      change = compared.trend.judgement.ordinary.figures()
      var row: List<Text> = [
        study.bridge.name,
        study.bridge.label(compared.action),
        growth_text(change),
        "{wording.seconds(change.before)} in {spans.month_of(change.before_time)}",
        "{wording.seconds(change.after)} in {spans.month_of(change.after_time)}",
      ]
      if verdict is not :slowing { row.push(compared.trend.verdict_text()) }
      if compared.trend.judgement.needs_good_wind() {
        row.push("only if the wind readings are good")
      }

      found.push((rank, -change.growth() / change.before, row))
    }
  }

  found.sort_by(((rank, order, _)) => (rank, order))
  found.map(((_, _, row)) => row)
}

fn growth_text(change: Change) -> Text {
  if change.before <= 0.0 { return "-" }
  "{wording.signed(100.0 * change.growth() / change.before)}%"
}

fn bridge_section(study: Study, by_kind: Bool) -> Text {
  sound = study.history.closures.filter(closure => not closure.is_in_doubt())
  var text = wording.line("== {study.bridge.name} ==") + overview(study, sound)
  if sound.is_empty() { return text }

  text.add("\nThe average closure\n" + closure_months(study.bridge, sound, by_kind))
  if study.comparisons.is_empty() { return text }

  text.add("\nMovements\n" + movement_table(study))
  text.add(
    if study.has_thermometer {
      "\nSeconds of full travel, in the usual weather (* without allowing for wind, + without allowing for temperature)\n"
    } else {
      "\nSeconds of full travel, in the usual wind (* without allowing for wind)\n"
    }
  )

  text + travel_months(
    study,
    spans.month_of(sound[0].began()),
    spans.month_of(sound[sound.size - 1].span.end),
  )
}

fn overview(study: Study, sound: [Closure]) -> Text {
  proved require every closure in sound { not closure.is_in_doubt() }

  var text = "No closures to measure.\n"
  if sound.max_by(closure => closure.span.length_ms()) is some(longest) {
    lifts = sound.map(closure => anatomy.lifts(study.bridge, closure))
    days = "{spans.day_of(sound[0].began())} to {spans.day_of(sound[sound.size - 1].began())}"
    text = "{sound.size.with_noun("closure", "closures")} from {days}: "
    text.add("{lifts.count(made => made.size > 1).with_commas()} with a second lift, ")
    text.add("{lifts.count(made => made.has(:partial)).with_commas()} with a partial lift.\n")
    text.add(
      "The longest took {wording.length(longest.span.length_ms())}, from {wording.date_time(longest.began())} UTC.\n"
    )
  }

  doubtful_count = study.history.closures.size - sound.size
  if doubtful_count > 0 {
    text.add("Left out: {doubtful_count.with_noun("closure", "closures")} in doubt.\n")
  }

  if not study.history.faults.is_empty() {
    text.add(
      "The check command lists {study.history.faults.size.with_noun("fault", "faults")} in the log.\n"
    )
  }

  text
}

fn closure_months(bridge: Bridge, closures: [Closure], by_kind: Bool) -> Text {
  proved require every closure in closures { not closure.is_in_doubt() }

  headings = time_columns.headings(by_kind)
  var rows: List<List<Text>> = [["month", "closures"] + headings]
  for month in closures.chunks_by(closure => spans.month_of(closure.began())) {
    rows.push(average_row("{spans.month_of(month[0].began())}", bridge, month, by_kind))
  }

  rows.push(average_row("all", bridge, closures, by_kind))
  wording.indented_table(rows, "lr" + "r".repeat(headings.size))
}

fn average_row(take title: Text, bridge: Bridge, closures: [Closure], by_kind: Bool) -> List<Text> {
  proved require every closure in closures { not closure.is_in_doubt() }

  [title, closures.size.with_commas()] + time_columns.cells(bridge, closures, by_kind)
}

// The columns of the table of movements, in order.
table Column  | heading: Str       | alignment: Str {
  movement    | ""                 | "l"
  full        | "full"             | "r"
  interrupted | "interrupted"      | "r"
  held        | "held the road"    | "r"
  wind        | "strong wind adds" | "r"
  cold        | "cold adds"        | "r"
  verdict     | "verdict"          | "l"
}

fn Column.cell(self, bridge: Bridge, compared: Comparison) -> Text {
  match self {
    :movement => bridge.label(compared.action)
    :full => compared.full_count.with_commas()
    :interrupted => compared.interrupted_count.with_commas()
    :held => held_text(compared)
    :wind => wind_text(compared)
    :cold => cold_text(compared)
    :verdict => compared.trend.verdict_text()
  }
}

fn movement_table(study: Study) -> Text {
  columns = Column.all.filter(column => column is not :cold or study.has_thermometer)
  var rows: List<List<Text>> = [columns.map(column => "{column.heading}")]
  for compared in study.comparisons {
    rows.push(columns.map(column => column.cell(study.bridge, compared)))
  }

  wording.indented_table(rows, columns.map(column => column.alignment).join(""))
}

fn held_text(compared: Comparison) -> Text {
  if compared.full_count == 0 { return "-" }
  "{100 * compared.held_count / compared.full_count}%"
}

fn wind_text(compared: Comparison) -> Text {
  allowance = compared.trend.allowance
  if not allowance.is_for_wind() { return "-" }
  winds = compared.trend.compared.filter_map(travel => travel.wind)
  strong = numbers.percentile(winds, strong_wind_percentile)
  "{wording.signed(allowance.extra_seconds(Weather { wind: strong }))} s at {strong.to_fixed(0)} m/s"
}

fn cold_text(compared: Comparison) -> Text {
  allowance = compared.trend.allowance
  if not allowance.is_for_temperature() { return "-" }
  temperatures = compared.trend.compared.filter_map(travel => travel.temperature)
  cold = numbers.percentile(temperatures, cold_percentile)
  extra = allowance.extra_seconds(Weather { temperature: cold })
  "{wording.signed(extra)} s at {wording.rounded(cold, 0)} °C"
}

fn travel_months(study: Study, first: time.YearMonth, last: time.YearMonth) -> Text {
  all_months = first.through(last)
  months = all_months.last_items(months_shown)
  var rows: List<List<Text>> = [[""] + months.map(month => "{month}")]
  for compared in study.comparisons {
    by_month = compared.trend.compared.group_by(travel => spans.month_of(travel.time))
    cells = months.map(month => {
      travels = by_month.get(month) else return "-"
      typical_seconds(travels).to_fixed(1)
    })

    allowance = compared.trend.allowance
    var marks = ""
    if not allowance.is_for_wind() { marks.add("*") }
    if study.has_thermometer and not allowance.is_for_temperature() { marks.add("+") }
    mark = if marks.is_empty() { "" } else { " {marks}" }
    rows.push(["{study.bridge.label(compared.action)}{mark}"] + cells)
  }

  wording.indented_table(rows, "l" + "r".repeat(months.size))
}
