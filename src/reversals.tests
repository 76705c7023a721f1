import ./samples

// Raising takes 60 s, and lowering 40 s.
const first_lift = "0 leaf raising, 60 leaf up, 100 leaf lowering, 140 leaf down"

// Whether a closure of events such as "0 raising, 60 up" is in doubt, if it follows `first_lift`.
fn is_doubted(events: Str) -> Bool {
  lines = events.split(',').map(entry => {
    [time, word] = entry.words().list() else panic("not an event")
    "{1000 + (time.to_int() else panic("not a time"))} leaf {word}"
  })

  bridge = samples.bridge(samples.parts)
  [first, second] = samples.history(bridge, "{first_lift}, {lines.join(",")}").closures
    else panic("expected two closures")
  expect not first.is_in_doubt()
  second.is_in_doubt()
}

test is_doubted {
  // The way back accounts for 30 s of raising. A quarter of a travel is 15 s, and the clock adds 2.
  "0 raising, 30 lowering, 50 down"                                    => false
  "0 raising, 47 lowering, 67 down"                                    => false
  "0 raising, 48 lowering, 68 down"                                    => true

  // An arrival is lost, and the deck stood open for 25 s.
  "0 raising, 85 lowering, 125 down"                                   => true

  // A second stop is lost, or one before the deck went back up for a late boat.
  "0 raising, 20 stopped, 30 raising, 65 lowering, 85 down"            => true
  "0 raising, 60 up, 70 lowering, 110 raising, 125 up, 130 lowering, 170 down" => true

  // The deck reverses twice on its way up, without a hidden pause and with one.
  "0 raising, 30 lowering, 40 raising, 85 up, 90 lowering, 130 down"   => false
  "0 raising, 30 lowering, 60 raising, 105 up, 110 lowering, 150 down" => true

  // A gale slows both directions, or the way back jams.
  "0 raising, 81 lowering, 135 down"                                   => false
  "0 raising, 30 lowering, 130 down"                                   => false

  // Over one and a half travels is too long, however slow the way back is.
  "0 raising, 91 lowering, 191 down"                                   => true
}
