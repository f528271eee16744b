import ./brief { Dials }
import ./builder/builder { build }

test "the whole family comes to dinner" (seed: u32, dials: Dials) {
  brief = Brief(seed, dials, [:parlor])
  rooms = build(brief).rooms
  diners = whereabouts(rooms, brief, :dinner).filter(it => rooms[it.room].kind == :dining_room)
  expect diners.count(it => it.resident.station is :adult | :child)
    == [1, 2, 4, 6, 8, 10][dials.family]
}

test "at midnight everyone is in a bedroom, and at most two share one" (seed: u32, dials: Dials) {
  brief = Brief(seed, dials, [])
  rooms = build(brief).rooms
  sleepers = whereabouts(rooms, brief, :midnight).filter(it => it.resident.station != :creature)
  for sleeper in sleepers {
    expect rooms[sleeper.room].kind is :bedroom | :nursery | :servants_room
    expect sleepers.count(other => other.room == sleeper.room) <= 2
  }
}
