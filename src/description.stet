// Reads the description of a city's bridges. README.md gives the format.
import graph
import time
import ./bridges { Action, Bridge, End, Kind, Part, Wait }

pub data BadLine { line: Int, message: Text }

type Mistake { message: Text }

fn mistake(take message: Text) -> Mistake { Mistake { message } }

pub fn parse(text: Str) -> List<Bridge> {
  var city = List<Bridge>()
  for index, line in text.lines() {
    add_line(edit city, line.cut('#').0) catch e {
      fail BadLine { line: index + 1, message: e.message }
    }
  }

  if city.is_empty() { fail BadLine { line: 1, message: "no bridge is described" } }
  city
}

fn add_line(edit city: List<Bridge>, line: Str) {
  words = line.words().list()
  if words.is_empty() { return }

  // This is tested first, since a part may be named after its kind, as in `lights off after …`.
  is_wait = words.size > 2 and words[2] == "after"
  if words[0] == "bridge" and not is_wait {
    [_, name] = words else fail mistake("expected `bridge NAME`")
    if city.any(bridge => bridge.name == name) { fail mistake("{name} is described twice") }
    city.push(Bridge { name })
    return
  }

  edit bridge = city.last() else fail mistake("expected `bridge NAME` first")
  if is_wait { add_waits(edit bridge, words) } else { add_parts(edit bridge, words) }
}

fn add_parts(edit bridge: Bridge, words: [Str]) {
  kind = Kind.from_name(words[0])
    else fail mistake("expected bridge, lights, barrier, lock, deck or `PART MOVEMENT after …`")
  if words.size == 1 {
    fail mistake("expected the names of parts after `{kind.name}`")
  }

  for name in words[1..] {
    if name.has(',') or name.has('+') { fail mistake("a part's name can't hold `,` or `+`") }
    if bridge.find_part(name) is not none { fail mistake("there are two parts named {name}") }
    bridge.parts.push(Part { name, kind })
  }
}

fn add_waits(edit bridge: Bridge, words: [Str]) {
  action = parse_action(bridge, words[..2])
  conditions = words[3..].join(" ")
  for condition in conditions.split(',') {
    (movement, delay) = condition.cut('+')
    after = parse_action(bridge, movement.words().list())
    if after.part == action.part {
      fail mistake("a part can't wait for itself: its own movements always take turns")
    }

    delay_ms = if delay is some(written) { parse_delay(written.trim()) } else { 0 }
    bridge.waits.push(Wait { action, after, delay_ms })
  }

  edges = bridge.waits.map(wait => (wait.action, wait.after))
  if graph.dependency_order([action], edges) is :cycle(actions) {
    names = actions.map(member => bridge.label(member)).join(", ")
    fail mistake("these wait for each other, so none could start: {names}")
  }
}

fn parse_action(bridge: Bridge, words: [Str]) -> Action {
  [name, verb] = words else fail mistake("expected a part and a movement, such as `deck raise`")
  part = bridge.find_part(name) else fail mistake("{bridge.name} has no part named {name}")
  kind = bridge.parts[part].kind
  for toward in End.all {
    if kind.verb(toward) == verb { return Action { part, toward } }
  }

  fail mistake("the movements of {name} are `{kind.to_river}` and `{kind.to_road}`")
}

fn parse_delay(written: Str) -> Int {
  if time.parse_duration(written) is some(delay) and delay >= 0s { return delay.ms() }
  fail mistake("expected a delay such as 10s after `+`")
}
