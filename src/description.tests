const parts = "bridge b\nlights lights\nbarrier gate\nlock bolt\ndeck leaf\n"

fn refusal(text: Str) -> Text {
  _ = parse(text) catch e { return "{e.line}: {e.message}" }
  "accepted"
}

test "parts and waits are read, and comments are skipped" {
  city = parse("{parts}\ngate lower after lights on+1.5s, leaf lower # why\nbridge c\ndeck leaf")
  expect city.map(bridge => bridge.name) == ["b", "c"]
  expect city[0].parts.map(part => part.kind) == [:lights, :barrier, :lock, :deck]

  action = Action { part: 1, toward: :river }
  expect city[0].waits == [
    Wait { action, after: Action { part: 0, toward: :river }, delay_ms: 1500 },
    Wait { action, after: Action { part: 3, toward: :road }, delay_ms: 0 },
  ]
}

test refusal {
  ""                                        => "1: no bridge is described"
  "deck leaf"                               => "1: expected `bridge NAME` first"
  "bridge a b"                              => "1: expected `bridge NAME`"
  "{parts}bridge b"                         => "6: b is described twice"
  "{parts}deck"                             => "6: expected the names of parts after `deck`"
  "{parts}deck gate"                        => "6: there are two parts named gate"
  "{parts}deck a, b"                        => "6: a part's name can't hold `,` or `+`"
  "{parts}motor m"                          => "6: expected bridge, lights, barrier, lock, deck or `PART MOVEMENT after …`"
  "{parts}lights off after gate raise"      => "accepted"
  "{parts}leaf raise after pin unlock"      => "6: b has no part named pin"
  "{parts}leaf open after bolt unlock"      => "6: the movements of leaf are `raise` and `lower`"
  "{parts}leaf raise after"                 => "6: expected a part and a movement, such as `deck raise`"
  "{parts}gate lower after lights on + -1s" => "6: expected a delay such as 10s after `+`"
  "{parts}leaf lower after leaf raise"      =>
    "6: a part can't wait for itself: its own movements always take turns"
  "{parts}leaf raise after bolt unlock\nbolt unlock after leaf raise" =>
    "7: these wait for each other, so none could start: bolt unlock, leaf raise"
}
