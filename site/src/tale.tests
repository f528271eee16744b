import json
import random
import ./brief { Dials }
import ./builder/builder { expect_as_asked }
import ./choices/place { Storey, Wing }
import ./choices/place_checks { is_possible }
import ./examples { Example }
import ./helpers { crowded_study, stair_in_fireplace, stair_in_shaft, toggle_lock_of }
import ./rules/plan { Floor, Plan, Stair, Width, plot_reach }
import ./saved { Saved }
import ./scene/floor_space { free_columns }
import ./scene/furnishing { furnish }
import ./scene/recipes { furniture_for }
import ./scene/scene { compose }

// What the storyteller can do. A number picks one of the rooms or of the list's entries.
type Step =
  | turn(Dial, Level)
  | reshuffle(u32)
  | add(Kind)
  | remove(u8)
  | rename(u8)
  | toggle_lock(u8)
  | lock_every_third(u8)
  | unlock_all

type Steps = List<Step> where it.size <= 24

fn perform(edit tale: Tale, step: Step) {
  (rooms, wishes) = (tale.house.rooms.size, tale.brief.wishes.map(wish => wish.id))
  match step {
    :turn(dial, level) => tale.turn(dial, level)
    :reshuffle(seed) => tale.reshuffle(seed)
    :add(kind) => tale.add_room(kind)
    :remove(pick) => tale.remove_room(wishes[pick % wishes.size])
    :rename(pick) => tale.rename_room(wishes[pick % wishes.size], "“Snug” {pick}")
    :toggle_lock(pick) => tale.toggle_lock(pick % rooms)
    :lock_every_third(pick) => for position in Int(pick) % 3..rooms by 3 {
      tale.toggle_lock(position)
    }
    :unlock_all => tale.unlock_all()
  }
}

// The claims allow any change to be refused, and any save to be taken for a damaged one.
test "no change is refused, and what's saved after it opens again" (
  example: Example,
  steps: Steps,
) {
  var tale = example.tale()
  for step in steps {
    expect perform(edit tale, step) succeeds
    expect json.decode<Saved>(json.encode(Saved.of(tale))).restore() == tale
  }
}

test "the clutter dial reaches every room but the locked ones" {
  var tale = Tale("", Brief(1, Dials { clutter: 2 }, [:parlor]))
  toggle_lock_of(edit tale, :parlor)
  level = each(0, 5)
  tale.turn(:clutter, level)
  for room in tale.house.rooms {
    expect room.decor.clutter == if room.kind == :parlor { 2 } else { level }
  }
}

test "the kitchen can't be struck from the list, and so keeps its lock" {
  var tale = Example.cottage.tale()
  toggle_lock_of(edit tale, :kitchen)
  tale.remove_room(0)
  expect tale.house.rooms.filter(it => it.is_locked).map(it => it.kind) == [:kitchen]
}

// Damage that may leave a save sound enough to open, though the builder would never have made it.
type Damage =
  | lock(u8)
  | repurpose(u8, Kind)
  | light_fire(u8, u8)
  | widen(u8, Width)
  | build_over(u8)

fn damage(edit plan: Plan, harm: Damage) {
  size = plan.rooms.size
  match harm {
    :lock(pick) => plan.rooms[pick % size].is_locked = true
    :repurpose(pick, kind) => plan.rooms[pick % size].kind = kind
    :light_fire(pick, at) => {
      edit room = plan.rooms[pick % size]
      room.fireplace = room.left + Int(at) % room.width
    }
    :widen(pick, width) => plan.rooms[pick % size].width = width
    :build_over(pick) => {
      Room { floor, left, width, .. } = copy plan.rooms[pick % size]
      above = Floor.of(floor + 1) else return
      plan.rooms.push(Room { kind: :study, floor: above, left, width, is_locked: true })
      plan.stairs.push(Stair { floor, column: left, is_spiral: true })
    }
  }
}

test "a change to a house that was altered by hand is made or refused, and never panics" (
  example: Example,
  harms: List<Damage>,
  steps: Steps,
) {
  var tale = example.tale()
  for harm in harms {
    var save = Saved.of(tale)
    damage(edit save.plan, harm)
    tale = save.restore() else continue
  }

  for step in steps {
    before = copy tale
    perform(edit tale, step) catch _ {
      expect tale == before
      continue
    }

    expect Saved.of(tale).restore() == tale
  }
}

// A house of one floor, all locked, whose wings end this many columns from the edges of the plot.
// Locking each room and then listing more gets there in some five hundred clicks.
fn sprawling_tale(left_margin: Int, right_margin: Int) -> Tale {
  var save = Saved.of(Tale("", Brief(1, Dials { wealth: 5 }, [])))
  ground_floor = save.plan.rooms.filter(it => it.floor == 0)
  var left: Int = ground_floor[0].left, right = ground_floor[ground_floor.size - 1].right()
  while left > left_margin - plot_reach {
    width = min(12, left - left_margin + plot_reach)
    left -= width
    save.plan.rooms.push(Room { kind: :passage, floor: 0, left, width })
  }

  while right <= plot_reach - right_margin {
    width = min(12, plot_reach + 1 - right_margin - right)
    save.plan.rooms.push(Room { kind: :passage, floor: 0, left: right, width })
    right += width
  }

  for edit room in save.plan.rooms { room.is_locked = room.can_lock() }

  save.restore() else panic("a house may fill the plot")
}

test "a room that the plot has no space for is refused" {
  var tale = sprawling_tale(0, 0)
  expect tale.add_room(:ballroom) fails _
}

type Margin = Int where 0 <= it <= 7

test "near the edge of the plot, a change is made or refused, and the house can be drawn" (
  left: Margin,
  right: Margin,
  kind: Kind,
  step: Step,
) {
  var tale = sprawling_tale(left, right)

  for change in [Step.add(kind), step] {
    perform(edit tale, change) catch _ { continue }
    expect Saved.of(tale).restore() == tale
    expect not compose(tale.house, tale.brief, :midnight).is_empty()
  }
}

fn any_choice(wish: Wish, brief: Brief, edit rng: random.Rng) -> Choice {
  is_any = rng.chance(0.15)
  others = brief.wishes.filter(it => it.id != wish.id)
  match rng.below(3) {
    0 => :storey(if is_any { none } else { rng.choice(Storey.all) })
    1 => :wing(if is_any { none } else { rng.choice(Wing.all) })
    else => :next_to(if is_any { none } else { rng.choice(others)?.id })
  }
}

fn any_step(may_lock: Bool, edit rng: random.Rng) -> Step {
  pick = u8(rng.below(256))
  match rng.below(if may_lock { 14 } else { 9 }) {
    0..=1 => :turn(:height, rng.below(6))
    2..=3 => :turn(Dial.all[rng.below(6)], rng.below(6))
    4..=5 => :reshuffle(u32(pick))
    6..=7 => :add(Kind.all[rng.below(Kind.all.size)])
    8 => :remove(pick)
    9..=11 => :toggle_lock(pick)
    12 => :lock_every_third(pick)
    else => :unlock_all
  }
}

// Makes a choice or takes a step, and checks that it's refused only if it may be.
fn change_at_random(edit tale: Tale, may_lock: Bool, edit rng: random.Rng) {
  var wanted = copy tale.brief
  has_locks = tale.house.rooms.any(room => room.is_locked)
  if rng.chance(0.5) {
    i = rng.below(wanted.wishes.size)
    choice = any_choice(wanted.wishes[i], wanted, edit rng)
    wanted.wishes[i].place = wanted.wishes[i].place.after(choice)
    tale.ask(wanted.wishes[i].id, choice) catch _ {
      expect has_locks or not is_possible(wanted)
      return
    }

    expect tale.brief == wanted
  } else {
    step = any_step(may_lock, edit rng)
    perform(edit tale, step) catch _ {
      :turn(:height, level) = step else panic("only a choice or the height should be refused")
      wanted.dials.height = level
      expect has_locks or not is_possible(wanted)
    }
  }
}

test "whatever is changed, each room is where it was asked, is furnished, and is saved so" (
  example: Example,
  seed: u32,
  may_lock: Bool,
) {
  var tale = example.tale(), rng = random.stream(seed, Int(example))
  for _ in 0..30 {
    change_at_random(edit tale, may_lock, edit rng)
    expect is_possible(tale.brief)
    expect_as_asked(tale.house, tale.brief)
  }

  expect json.decode<Saved>(json.encode(Saved.of(tale))).restore() == tale
  for room in tale.house.rooms.filter(it => it.wish is not none) {
    expect furnish(room, tale.house).any(it => it.piece.name == furniture_for(room)[0].name)
  }
}

test "removing a room clears each 'Next to' that names it, even a locked room's, and no other" {
  // The parlor is 2, the library 3, the music room 4 and the conservatory 5.
  var tale = Example.manor.tale()
  for (id, next_to) in [(2, 3), (4, 3), (5, 4)] { tale.ask(id, :next_to(next_to)) }

  tale.ask(2, :wing(:left))
  toggle_lock_of(edit tale, :parlor)
  tale.remove_room(3)
  tale.add_room(:study)
  expect tale.brief.wishes.filter(it => it.place.is_asked()).map(it => (it.id, it.place))
    == [(2, Place { wing: :left }), (5, Place { next_to: 4 })]
}

test "the house isn't lowered if that would leave a locked room's neighbor in a turret" {
  var tale = Example.manor.tale()
  tale.ask(2, :next_to(1))
  toggle_lock_of(edit tale, :parlor)
  expect tale.turn(:height, 0) fails Clash { reason: :turret_neighbor, .. }
  expect tale.turn(:height, 1) succeeds
}

test "rooms that locks left side by side in a turret may be neighbors, and can still be rebuilt" {
  var tale = Example.manor.tale()
  for kind in [Kind.dining_room, :parlor] { toggle_lock_of(edit tale, kind) }

  tale.turn(:height, 0)
  toggle_lock_of(edit tale, :parlor)
  expect tale.ask(2, :next_to(1)) fails Clash { reason: :turret_neighbor, .. }

  tale.unlock_all()
  before = copy tale.house
  tale.ask(2, :next_to(1))
  expect tale.house == before

  toggle_lock_of(edit tale, each(Kind.dining_room, :parlor))
  tale.reshuffle(u32(each(0..8)))
  expect_as_asked(tale.house, tale.brief)
}

// A plain model of when Yes can be given.
fn has_cell_for_fire(room: Room, house: House) -> Bool {
  for column in room.left..room.left + room.width {
    has_stair = house.stairs.any(it => it.column == column and room.floor - it.floor is 0 | 1)
    if not has_stair and column != house.shaft.column { return true }
  }

  false
}

// Chooses for a room, and checks that it's refused just if it has to be, and what it changed.
fn ask_for_any_fire(edit tale: Tale, edit rng: random.Rng) {
  before = copy tale
  i = rng.below(before.brief.wishes.size)
  id = before.brief.wishes[i].id
  [room] = before.house.rooms.filter(it => it.wish == id) else panic("expected one room")
  fire: Fire? = if rng.chance(0.6) { :yes } else if rng.chance(0.6) { :no } else { none }
  is_refused = room.is_locked
    or (room.kind == :kitchen and fire is not none)
    or (fire == Fire.yes and room.fireplace is none and not has_cell_for_fire(room, before.house))
  if is_refused {
    expect tale.ask_for_fire(id, fire) fails _
    expect tale == before
    return
  }

  tale.ask_for_fire(id, fire)
  expect tale.brief.wishes[i].fireplace == fire
  expect tale.house.stairs == before.house.stairs
  expect tale.house.rooms.map(it => if it.wish == id {
    Room { ..it, fireplace: room.fireplace }
  } else {
    it
  }) == before.house.rooms

  if fire is none or (fire == Fire.yes) == (room.fireplace is not none) {
    expect tale.house == before.house
  }
}

test "whatever is changed, each fireplace is as it was asked, and is saved so" (
  example: Example,
  seed: u32,
  may_lock: Bool,
) {
  var tale = example.tale(), rng = random.stream(seed, Int(example))
  for _ in 0..20 {
    ask_for_any_fire(edit tale, edit rng)
    expect_as_asked(tale.house, tale.brief)
    change_at_random(edit tale, may_lock, edit rng)
    expect_as_asked(tale.house, tale.brief)
  }

  expect json.decode<Saved>(json.encode(Saved.of(tale))).restore() == tale
}

test "a house that was saved with a stair in a fire or the shaft takes choices, and doesn't regrow" (
  seed: u32,
) {
  save = json.decode<Saved>(each(stair_in_fireplace, stair_in_shaft))
  var tale = save.restore() else panic("an old save has to open"), rng = random.new(seed)
  tale.unlock_all()
  for _ in 0..6 { ask_for_any_fire(edit tale, edit rng) }
}

test "a room that takes a removed one's id doesn't take its choice of fireplace" {
  var tale = Example.manor.tale()
  tale.ask_for_fire(4, :yes)
  tale.remove_room(4)
  tale.add_room(:armory)
  expect tale.brief.wish(4) == Wish { id: 4, kind: :armory }
}

test "Yes is refused where stairs and the shaft's column fill the room, until it's rebuilt" {
  var tale = Saved.read(crowded_study())?.restore() else panic("the save has to open")
  expect tale.ask_for_fire(2, :yes) fails Clash { reason: :no_hearth, .. }
  tale.reshuffle(1)
  expect tale.ask_for_fire(2, :yes) succeeds
}

// The music room has columns 2 to 6, and would otherwise get its fireplace in column 3.
test "a fireplace leaves space for the piano, beside the aisle of a stair that has gone" {
  var save = Saved.of(Example.manor.tale())
  position = save.plan.rooms.find_where(it => it.wish == 4) else panic("no music room")
  save.plan.rooms[position].aisles = [5]
  var tale = save.restore() else panic("a room may have such an aisle once it has been locked")
  tale.ask_for_fire(4, :yes)
  free = free_columns(tale.house.rooms[position], tale.house)
  expect free.any(column => free.has(column + 1))
}
