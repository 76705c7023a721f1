// The text of the `closures`, `steps` and `check` commands.
import ./anatomy
import ./bridges { Bridge }
import ./closures { Closure, Fault }
import ./spans { Span }
import ./time_columns
import ./wording

const chart_width = 40

// A line for each closure.
pub fn closure_table(bridge: Bridge, closures: [Closure], by_kind: Bool = false) -> Text {
  title = wording.line("{bridge.name}: {closures.size.with_noun("closure", "closures")}")
  if closures.is_empty() { return title }

  headings = time_columns.headings(by_kind)
  var rows: List<List<Text>> = [["began (UTC)"] + headings + ["lifts"]]
  for at, closure in closures {
    began = wording.date_time(closure.began())
    if closure.faults.first_where(fault => fault.casts_doubt) is some(fault) {
      rows.push([began] + List.filled(headings.size, "?") + ["in doubt: {fault.text}"])
    } else {
      times = time_columns.cells(bridge, closures[at..=at], by_kind)
      rows.push([began] + times + [lifts_text(bridge, closure)])
    }
  }

  title + wording.indented_table(rows, "l{"r".repeat(headings.size)}l")
}

fn lifts_text(bridge: Bridge, closure: Closure) -> Text {
  proved require not closure.is_in_doubt()

  lifts = anatomy.lifts(bridge, closure)
  if lifts.is_empty() { "none" } else { lifts.map(lift => "{lift.name}").join(" + ") }
}

// A chart of each closure's movements.
pub fn closure_charts(bridge: Bridge, closures: [Closure]) -> Text {
  if closures.is_empty() { return closure_table(bridge, closures) }
  closures.map(closure => closure_chart(bridge, closure)).join("\n")
}

fn closure_chart(bridge: Bridge, closure: Closure) -> Text {
  began = closure.began()
  var text = wording.line("{bridge.name}, {wording.date_time(began)} UTC: {summary(closure)}")

  is_critical = anatomy.critical_path(closure).steps
  whole = Span { start: began, end: closure.span.end }
  var rows: List<List<Text>> = [["start", "movement", "took", "# held the road", ""]]
  for index, step in closure.steps {
    movement = step.movement
    mark = if is_critical[index] and not closure.is_in_doubt() { "#" } else { "=" }
    is_timed = movement.outcome is not :switched | :unknown
    rows.push([
      wording.length(movement.span.start - began),
      bridge.label(movement.action),
      if is_timed { wording.seconds(F64(movement.span.length_ms()) / 1000.0) } else { "" },
      bar(movement.span, whole, if is_timed { mark } else { "|" }),
      movement.outcome.text,
    ])
  }

  text + wording.indented_table(rows, "rlrll") + fault_rows(closure.faults)
}

fn summary(closure: Closure) -> Text {
  if closure.is_in_doubt() { "in doubt" } else { time_columns.as_sum(anatomy.break_down(closure)) }
}

// Marks each column that the span reaches into, and always at least one. A lock that's still moving
// when the road reopens is cut off at the chart's edge.
fn bar(span: Span, whole: Span, mark: Str) -> Text {
  scale_ms = max(whole.length_ms(), 1)
  first = min((span.start - whole.start) * chart_width / scale_ms, chart_width - 1)
  end = ((span.end - whole.start) * chart_width).ceil_div(scale_ms).clamp(first + 1, chart_width)
  ".".repeat(first) + mark.repeat(end - first) + ".".repeat(chart_width - end)
}

// A line for each fault.
pub fn fault_table(bridge: Bridge, faults: [Fault]) -> Text {
  wording.line("{bridge.name}: {faults.size.with_noun("fault", "faults")}") + fault_rows(faults)
}

fn fault_rows(faults: [Fault]) -> Text {
  wording.indented_table(faults.map(fault => [wording.date_time(fault.time), fault.text]), "ll")
}
