import ./samples

test "interrupted movements, and closures in doubt, stay out of the comparison" {
  interrupted = samples.plain_closure(1000)
    .join(",")
    .replace("1080 leaf up", "1040 leaf stopped, 1050 leaf raising, 1090 leaf up")
  in_doubt = samples.plain_closure(2000).join(",").replace("2010 gate lowering", "")
  script = samples.plain_closure(0) + [interrupted, in_doubt] + samples.plain_closure(3000)

  bridge = samples.bridge(samples.interlocked)
  history = closures.rebuild(bridge, samples.log(bridge, script.join(",")), samples.lost_after_ms)
  comparisons = compare(bridge, history.closures, [WindReading { time: 0, speed: 4.0 }], 0.03)
  expect comparisons.map(
    it => "{bridge.label(it.action)} {it.full_count} {it.interrupted_count} {it.held_count}"
  )
    == [
      "gate lower 3 0 3", "gate raise 3 0 3", "bolt unlock 3 0 3", "bolt lock 3 0 3",
      "leaf raise 2 2 2", "leaf lower 3 0 3", "other raise 0 0 0", "other lower 0 0 0",
    ]
  expect comparisons[4].trend.compared == [
    Travel { time: 30_000, seconds: 50.0, wind: 4.0 },
    Travel { time: 3_030_000, seconds: 50.0, wind: 4.0 },
  ]
}
