// The text of the `closures` and `check` commands.
import ./anatomy
import ./bridges { Bridge }
import ./closures { Closure, Fault }
import ./wording

// A line for each closure.
pub fn closure_table(bridge: Bridge, closures: [Closure]) -> Text {
  title = wording.line("{bridge.name}: {closures.size.with_noun("closure", "closures")}")
  if closures.is_empty() { return title }

  var rows: List<List<Text>> = [["began (UTC)", "closed", "machinery", "operator", "boat", "lifts"]]
  for closure in closures {
    began = wording.date_time(closure.began())
    if closure.faults.first_where(fault => fault.casts_doubt) is some(fault) {
      rows.push([began, "?", "?", "?", "?", "in doubt: {fault.text}"])
    } else {
      times = wording.breakdown_cells(anatomy.break_down(bridge, closure))
      rows.push([began] + times + [lifts_text(bridge, closure)])
    }
  }

  title + wording.indented_table(rows, "lrrrrl")
}

fn lifts_text(bridge: Bridge, closure: Closure) -> Text {
  lifts = anatomy.lifts(bridge, closure)
  if lifts.is_empty() { "none" } else { lifts.map(lift => "{lift.name}").join(" + ") }
}

// A line for each fault.
pub fn fault_table(bridge: Bridge, faults: [Fault]) -> Text {
  wording.line("{bridge.name}: {faults.size.with_noun("fault", "faults")}") + fault_rows(faults)
}

fn fault_rows(faults: [Fault]) -> Text {
  wording.indented_table(faults.map(fault => [wording.date_time(fault.time), fault.text]), "ll")
}
