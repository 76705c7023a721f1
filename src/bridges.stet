// What a bridge is made of, and which of its movements wait for which.

// Every part travels between two ends: one lets road traffic pass, and one makes way for boats.
pub type End = road | river

pub fn End.opposite(self) -> End {
  if self is :road { :river } else { :road }
}

// A lock is under the deck, so it's the one kind of part that can't stop traffic.
pub table Kind | stops_traffic: Bool | to_river: Str | to_road: Str {
  lights       | true                | "on"          | "off"
  barrier      | true                | "lower"       | "raise"
  lock         | false               | "unlock"      | "lock"
  deck         | true                | "raise"       | "lower"
}

pub fn Kind.verb(self, toward: End) -> Str {
  if toward is :river { @to_river } else { @to_road }
}

pub data Part { name: Text, kind: Kind }

// One of a part's two movements. `part` is an index into the bridge's parts.
pub data Action { part: Size, toward: End }

// `action` may start `delay_ms` after `after` has finished.
pub data Wait { action: Action, after: Action, delay_ms: Int }

pub data Bridge { name: Text, parts: List<Part> = [], waits: List<Wait> = [] }

pub fn Bridge.find_part(self, name: Str) -> Size? { @parts.find_where(part => part.name == name) }

// Such as "north-deck raise".
pub fn Bridge.label(self, action: Action) -> Text {
  part = @parts[action.part]
  "{part.name} {part.kind.verb(action.toward)}"
}
