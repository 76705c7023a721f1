import ./listing
import ./logs { Reading }
import ./report
import ./samples

test "interrupted movements, and closures in doubt, stay out of the comparison" {
  interrupted = samples.plain_closure(1000)
    .join(",")
    .replace("1080 leaf up", "1040 leaf stopped, 1050 leaf raising, 1090 leaf up")
  in_doubt = samples.plain_closure(2000).join(",").replace("2010 gate lowering", "")
  script = samples.plain_closure(0) + [interrupted, in_doubt] + samples.plain_closure(3000)

  bridge = samples.bridge(samples.interlocked)
  history = samples.history(bridge, script.join(","))
  comparisons = compare(
    bridge,
    history,
    Readings { trusted: [Reading { time: 0, value: 4.0 }] },
    Readings { trusted: [Reading { time: 3_700_000, value: -2.0 }] },
    0.03,
  )
  expect comparisons.map(
    it => "{bridge.label(it.action)} {it.full_count} {it.interrupted_count} {it.held_count}"
  )
    == [
      "gate lower 3 0 3", "gate raise 3 0 3", "bolt unlock 3 0 3", "bolt lock 3 0 3",
      "leaf raise 2 2 2", "leaf lower 3 0 3", "other raise 0 0 0", "other lower 0 0 0",
    ]
  expect comparisons[4].trend.compared == [
    Travel { time: 30_000, seconds: 50.0, wind: 4.0 },
    Travel { time: 3_030_000, seconds: 50.0, wind: 4.0, temperature: -2.0 },
  ]
}

test "a lock's travel on an open road is compared, unless it was out of order" {
  bridge = samples.bridge(each(samples.parts, samples.interlocked))
  comparisons = compare(
    bridge,
    samples.history(bridge, "0 bolt unlocking, 8 bolt unlocked, 20 bolt locking, 28 bolt locked"),
    Readings {},
    Readings {},
    0.03,
  )
  expect comparisons[2..4].map(it => it.full_count)
    == [if bridge.waits.is_empty() { 1 } else { 0 }, 1]
}

table Line      | text: Str {
  lights_on     | "lights on"
  lights_off    | "lights off"
  gate_lowering | "gate lowering"
  gate_down     | "gate down"
  gate_raising  | "gate raising"
  gate_up       | "gate up"
  unlocking     | "bolt unlocking"
  unlocked      | "bolt unlocked"
  locking       | "bolt locking"
  locked        | "bolt locked"
  leaf_raising  | "leaf raising"
  leaf_up       | "leaf up"
  leaf_lowering | "leaf lowering"
  leaf_down     | "leaf down"
  leaf_stopped  | "leaf stopped"
}

table Pause    | seconds: Int {
  same_instant | 0
  short        | 7
  long         | 400
}

test "a log of any events at all gives closures that are apart and can be charted" (
  lines: List<(Pause, Line)>,
  has_waits: Bool,
) {
  var script = "", now = 0
  for (pause, line) in lines {
    now += pause.seconds
    script.add("{now} {line.text},")
  }

  bridge = samples.bridge(if has_waits { samples.interlocked } else { samples.parts })
  history = samples.history(bridge, script)
  found = history.closures
  for index in 1..found.size { expect found[index - 1].span.end < found[index].span.start }

  comparisons = compare(bridge, history, Readings {}, Readings {}, 0.03)
  expect report.text([report.Study { bridge, history, comparisons, has_thermometer: false }])
    .contains("== b ==")
  expect listing.closure_charts(bridge, found).count(" UTC: ") == found.size
}
