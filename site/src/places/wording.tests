import ../brief { Brief, Dials }

fn labels_for(names: [Str]) -> List<Text> {
  var tale = Tale("", Brief(1, Dials {}, List.filled(names.size, :study)))
  for i, name in names { tale.rename_room(i + 2, name) }

  labels_of(tale).values().map(label => label.text())[2..]
}

test "rooms that share a name are numbered, and no others" {
  expect labels_for(["", "Den", ""]) == ["Study 1", "Den", "Study 2"]
  expect labels_for(["Kitchen", "Red room", " red  ROOM"])
    == ["Kitchen 2", "Red room 1", "red  ROOM 2"]
  expect labels_for(["", "Study 1", ""]) == ["Study 2", "Study 1", "Study 3"]
}

type Picks = List<u8> where it.size <= 22

test "no two rooms go by the same label" (picks: Picks) {
  names = ["", "Study", "study 1", "Study 2", "Study 1 1", "Study  2", "Den"]
  labels = labels_for(picks.map(pick => names[pick % names.size]))
  expect Set.of(labels.map(it => it.lower_ascii().replace("  ", " "))).size == picks.size
}

test "a place is summed up by the choices that were made" {
  labels = Map.of([3], id => (id, Label { name: "Library", number: 2 }))
  expect summary(Place { storey: :ground, wing: :right, next_to: 3 }, labels)
    == "Ground floor, right wing, next to Library 2"
  expect summary(Place { wing: :left, next_to: 3 }, labels) == "Left wing, next to Library 2"
  expect summary(Place { next_to: 3 }, labels) == "Next to Library 2"
  expect summary(Place { storey: :turret }, labels) == "Turret"
}
