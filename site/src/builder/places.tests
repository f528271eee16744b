// The builder gives the floors, wings and neighbors that were asked for.
import random
import ../brief { Brief, Dials }
import ../choices/clashes { Clash }
import ../choices/fires
import ../choices/place { Place, Storey, Wing }
import ../choices/place_checks { change_any_place, check_locks, is_possible }
import ../helpers { lock_at_random }
import ../rules/house { House }
import ../rules/kinds { Kind }
import ../rules/plan { Room, room_at }
import ./builder { any_dials, build, expect_as_asked, expect_well_built, grown_around, rebuild }

test "with no room locked, all places that are possible are given" (seed: u32, kinds: List<Kind>) {
  var rng = random.stream(seed, kinds.size)
  var brief = Brief(seed, any_dials(edit rng), kinds)
  for _ in 0..6 {
    for _ in 0..rng.between(1, 20) {
      var next = brief
      change_any_place(edit next, edit rng)
      if is_possible(next) { brief = next }
    }

    house = build(brief)
    expect_well_built(house, brief)
    expect_as_asked(house, brief)
  }
}

test "the longest list of the widest rooms fits in one row, or in two that share the shaft" {
  dials = Dials { wealth: 5, family: 5, eccentricity: each(0, 5), height: each(0, 5), grandeur: 5 }
  var brief = Brief(7, dials, [Kind.ballroom; 22])
  for id in 3..24 { brief.wishes[id].place.next_to = id - 1 }

  brief.wishes[2].place = Place { storey: :top, wing: each(Wing.all) }
  if each(true, false) {
    brief.wishes[0].place.next_to = 23
  } else {
    for (id, next_to) in [(8, 0), (0, 7), (14, 13), (13, 13), (19, 1), (1, 18)] {
      brief.wishes[id].place.next_to = if id == next_to { none } else { next_to }
    }
  }

  house = build(brief)
  expect_well_built(house, brief)
  expect_as_asked(house, brief)
}

test "four rooms may be asked into the turrets of one wing, on the tallest and oddest house" {
  dials = Dials { wealth: 5, family: 5, eccentricity: each(0, 5), height: 5 }
  var brief = Brief(u32(each(0..4)), dials, [:ballroom, :study, :pantry, :library, :observatory])
  for id in 2..6 {
    brief.wishes[id].place = Place { storey: :turret, wing: :left }
  }

  house = build(brief)
  expect_well_built(house, brief)
  expect_as_asked(house, brief)
  expect house.rooms.count(room => room.floor > 5) == max(4, dials.eccentricity)
}

test "an observatory that's asked only for a wing keeps its turret" {
  var brief = Brief(2, Dials { family: 3, eccentricity: 3, height: 2 }, [:observatory])
  brief.wishes[2].place.wing = each(Wing.all)
  house = build(brief)
  expect_as_asked(house, brief)
  expect house.rooms.any(room => room.kind == :observatory and room.floor > 2)
}

// Asks some rooms for the floor, the wing or a neighbor that they have in this house.
fn ask_as_built(edit brief: Brief, house: House, share: F64, edit rng: random.Rng) {
  for i in 0..brief.wishes.size {
    [room] = house.rooms.filter(it => it.wish == brief.wishes[i].id) else panic("expected one room")
    var next = brief
    edit place = next.wishes[i].place
    if rng.chance(share) {
      place.storey = Storey.all.first_where(it => it.has(room.floor, brief.dials.height))
    }

    if rng.chance(share) {
      place.wing = if room.left < 0 { :left } else { :right }
    }

    if rng.chance(share) {
      place.next_to = rng.choice(house.rooms.filter(it => it.is_beside(room)))?.wish
    }

    if is_possible(next) { brief = next }
  }
}

test "a house that fits its places can always be rebuilt, around any locks" (
  seed: u32,
  kinds: List<Kind>,
) {
  var rng = random.stream(seed, kinds.size)
  var house = build(Brief(seed, any_dials(edit rng), kinds))
  for _ in 0..3 {
    lock_at_random(edit house, edit rng)
    var brief = Brief(seed, any_dials(edit rng), kinds)
    house = rebuild(house, brief)
    ask_as_built(edit brief, house, rng.float(), edit rng)
    for _ in 0..3 {
      lock_at_random(edit house, edit rng)
      brief.seed = u32.wrap(rng.next())
      house = rebuild(house, brief)
      expect_well_built(house, brief)
      expect_as_asked(house, brief)
    }
  }
}

// Another house that grew around the same locks shows that there's space.
test "a few places are given around locked rooms, where there's space for them" {
  var rng = random.new(each(0..10))
  for _ in 0..300 {
    var brief = Brief(1, any_dials(edit rng), Kind.all.filter(_ => rng.chance(0.3)))
    var house = build(brief)
    lock_at_random(edit house, edit rng)
    ask_as_built(edit brief, rebuild(house, Brief { ..brief, seed: 2 }), 0.25, edit rng)
    check_locks(brief, house.rooms.filter(it => it.is_locked)) catch _ { continue }
    brief.seed = 3
    expect_as_asked(rebuild(house, brief), brief)
  }
}

test "a room that no other site would suit stays where it is" {
  // A ballroom is this narrow in a turret, and stays so if it's locked while the house grows
  // taller.
  var brief = Brief(1, Dials {}, [:study, :ballroom])
  locked = [
    Room { kind: :study, floor: 0, left: 2, width: 3, wish: 2, is_locked: true },
    Room { kind: :ballroom, floor: 0, left: 5, width: 4, wish: 3, is_locked: true },
    Room { kind: :passage, floor: 0, left: 9, width: 3, is_locked: true },
  ]
  var house = grown_around(brief, locked, none)
  house.toggle_lock(room_at(house.rooms, 0, 5) else panic("no ballroom"))
  brief.wishes[3].place.next_to = 2
  brief.seed = u32(each(0..8))
  expect_as_asked(rebuild(house, brief), brief)

  // With it locked there too, the study has no wall to spare.
  house.toggle_lock(room_at(house.rooms, 0, 5) else panic("no ballroom"))
  brief.wishes[3].place.next_to = none
  brief.wishes[1].place.next_to = 2
  expect rebuild(house, brief) fails Clash { reason: :no_space, .. }
}
