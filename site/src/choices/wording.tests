import ../brief { Brief, Dials }
import ./fires { Fire }
import ./place { Place }

fn labels_for(names: [Str]) -> List<Text> {
  var tale = Tale("", Brief(1, Dials {}, List.filled(names.size, :study)))
  for i, name in names { tale.rename_room(i + 2, name) }

  labels_of(tale).values().map(label => label.text())[2..]
}

test "rooms that share a name are numbered, and no others" {
  expect labels_for(["", "Den", ""]) == ["Study 1", "Den", "Study 2"]
  expect labels_for(["Kitchen", "Red room", " red  ROOM"])
    == ["Kitchen 2", "Red room 1", "red  ROOM 2"]
  expect labels_for(["", "Study 1", ""]) == ["Study 2", "Study 1", "Study 3"]
}

type Picks = List<u8> where it.size <= 22

test "no two rooms go by the same label" (picks: Picks) {
  names = ["", "Study", "study 1", "Study 2", "Study 1 1", "Study  2", "Den"]
  labels = labels_for(picks.map(pick => names[pick % names.size]))
  expect Set.of(labels.map(it => it.lower_ascii().replace("  ", " "))).size == picks.size
}

fn summed_up(place: Place, fireplace: Fire? = none) -> Text {
  labels = Map.of([3], id => (id, Label { name: "Library", number: 2 }))
  summary(Wish { id: 2, kind: :study, place, fireplace }, labels)
    .map(line => line.before + line.name + line.after)
    .join("")
}

test "a place is summed up by the choices that were made" {
  expect summed_up(Place { storey: :ground, wing: :right, next_to: 3 })
    == "Ground floor, right wing, next to Library 2"
  expect summed_up(Place { wing: :left, next_to: 3 }) == "Left wing, next to Library 2"
  expect summed_up(Place { next_to: 3 }) == "Next to Library 2"
  expect summed_up(Place { storey: :turret }) == "Turret"
}

test "a fireplace comes after the place" {
  expect summed_up(Place {}) == ""
  expect summed_up(Place {}, fireplace: :yes) == "With a fireplace"
  expect summed_up(Place {}, fireplace: :no) == "No fireplace"
  expect summed_up(Place { storey: :second }, fireplace: :yes) == "Second floor, with a fireplace"
  expect summed_up(Place { next_to: 3 }, fireplace: :no) == "Next to Library 2, no fireplace"
}
