import json
import ./brief { Dials }
import ./examples { Example }
import ./saved { Saved }

// What the storyteller can do. A number picks one of the rooms or of the list's entries.
type Step =
  | turn(Dial, Level)
  | reshuffle(u32)
  | add(Kind)
  | remove(u8)
  | rename(u8)
  | toggle_lock(u8)
  | lock_every_third(u8)
  | unlock_all

type Steps = List<Step> where it.size <= 24

fn perform(edit tale: Tale, step: Step) {
  (rooms, wishes) = (tale.house.rooms.size, tale.brief.wishes.map(wish => wish.id))
  match step {
    :turn(dial, level) => tale.turn(dial, level)
    :reshuffle(seed) => tale.reshuffle(seed)
    :add(kind) => tale.add_room(kind)
    :remove(pick) => tale.remove_room(wishes[pick % wishes.size])
    :rename(pick) => tale.rename_room(wishes[pick % wishes.size], "“Snug” {pick}")
    :toggle_lock(pick) => tale.toggle_lock(pick % rooms)
    :lock_every_third(pick) => for position in Int(pick) % 3..rooms by 3 {
      tale.toggle_lock(position)
    }
    :unlock_all => tale.unlock_all()
  }
}

// The claims allow any change to be refused, and any save to be taken for a damaged one.
test "no change is refused, and what's saved after it opens again" (
  example: Example,
  steps: Steps,
) {
  var tale = example.tale()
  for step in steps {
    expect perform(edit tale, step) succeeds
    expect json.decode<Saved>(json.encode(Saved.of(tale))).restore() == tale
  }
}

test "the clutter dial reaches every room but the locked ones" {
  var tale = Tale("", Brief(1, Dials { clutter: 2 }, [:parlor]))
  tale.toggle_lock(tale.house.rooms.find_where(it => it.kind == :parlor) else panic("no parlor"))
  level = each(0, 5)
  tale.turn(:clutter, level)
  for room in tale.house.rooms {
    expect room.decor.clutter == if room.kind == :parlor { 2 } else { level }
  }
}

test "the kitchen can't be struck from the list, and so keeps its lock" {
  var tale = Example.cottage.tale()
  tale.toggle_lock(tale.house.rooms.find_where(it => it.kind == :kitchen) else panic("no kitchen"))
  tale.remove_room(0)
  expect tale.house.rooms.filter(it => it.is_locked).map(it => it.kind) == [:kitchen]
}
