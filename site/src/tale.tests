import json
import ./brief { Dials }
import ./examples { Example }
import ./rules/plan { Floor, Plan, Stair, Width, plot_reach }
import ./saved { Saved }
import ./scene/scene { compose }

// What the storyteller can do. A number picks one of the rooms or of the list's entries.
type Step =
  | turn(Dial, Level)
  | reshuffle(u32)
  | add(Kind)
  | remove(u8)
  | rename(u8)
  | toggle_lock(u8)
  | lock_every_third(u8)
  | unlock_all

type Steps = List<Step> where it.size <= 24

fn perform(edit tale: Tale, step: Step) {
  (rooms, wishes) = (tale.house.rooms.size, tale.brief.wishes.map(wish => wish.id))
  match step {
    :turn(dial, level) => tale.turn(dial, level)
    :reshuffle(seed) => tale.reshuffle(seed)
    :add(kind) => tale.add_room(kind)
    :remove(pick) => tale.remove_room(wishes[pick % wishes.size])
    :rename(pick) => tale.rename_room(wishes[pick % wishes.size], "“Snug” {pick}")
    :toggle_lock(pick) => tale.toggle_lock(pick % rooms)
    :lock_every_third(pick) => for position in Int(pick) % 3..rooms by 3 {
      tale.toggle_lock(position)
    }
    :unlock_all => tale.unlock_all()
  }
}

// The claims allow any change to be refused, and any save to be taken for a damaged one.
test "no change is refused, and what's saved after it opens again" (
  example: Example,
  steps: Steps,
) {
  var tale = example.tale()
  for step in steps {
    expect perform(edit tale, step) succeeds
    expect json.decode<Saved>(json.encode(Saved.of(tale))).restore() == tale
  }
}

test "the clutter dial reaches every room but the locked ones" {
  var tale = Tale("", Brief(1, Dials { clutter: 2 }, [:parlor]))
  tale.toggle_lock(tale.house.rooms.find_where(it => it.kind == :parlor) else panic("no parlor"))
  level = each(0, 5)
  tale.turn(:clutter, level)
  for room in tale.house.rooms {
    expect room.decor.clutter == if room.kind == :parlor { 2 } else { level }
  }
}

test "the kitchen can't be struck from the list, and so keeps its lock" {
  var tale = Example.cottage.tale()
  tale.toggle_lock(tale.house.rooms.find_where(it => it.kind == :kitchen) else panic("no kitchen"))
  tale.remove_room(0)
  expect tale.house.rooms.filter(it => it.is_locked).map(it => it.kind) == [:kitchen]
}

// Damage that may leave a save sound enough to open, though the builder would never have made it.
type Damage =
  | lock(u8)
  | repurpose(u8, Kind)
  | light_fire(u8, u8)
  | widen(u8, Width)
  | build_over(u8)

fn damage(edit plan: Plan, harm: Damage) {
  size = plan.rooms.size
  match harm {
    :lock(pick) => plan.rooms[pick % size].is_locked = true
    :repurpose(pick, kind) => plan.rooms[pick % size].kind = kind
    :light_fire(pick, at) => {
      edit room = plan.rooms[pick % size]
      room.fireplace = room.left + Int(at) % room.width
    }
    :widen(pick, width) => plan.rooms[pick % size].width = width
    :build_over(pick) => {
      Room { floor, left, width, .. } = copy plan.rooms[pick % size]
      above = Floor.of(floor + 1) else return
      plan.rooms.push(Room { kind: :study, floor: above, left, width, is_locked: true })
      plan.stairs.push(Stair { floor, column: left, is_spiral: true })
    }
  }
}

test "a change to a house that was altered by hand is made or refused, and never panics" (
  example: Example,
  harms: List<Damage>,
  steps: Steps,
) {
  var tale = example.tale()
  for harm in harms {
    var save = Saved.of(tale)
    damage(edit save.plan, harm)
    tale = save.restore() else continue
  }

  for step in steps {
    before = copy tale
    perform(edit tale, step) catch _ {
      expect tale == before
      continue
    }

    expect Saved.of(tale).restore() == tale
  }
}

// A house of one floor, all locked, whose wings end this many columns from the edges of the plot.
// Locking each room and then listing more gets there in some five hundred clicks.
fn sprawling_tale(left_margin: Int, right_margin: Int) -> Tale {
  var save = Saved.of(Tale("", Brief(1, Dials { wealth: 5 }, [])))
  ground_floor = save.plan.rooms.filter(it => it.floor == 0)
  var left: Int = ground_floor[0].left, right = ground_floor[ground_floor.size - 1].right()
  while left > left_margin - plot_reach {
    width = min(12, left - left_margin + plot_reach)
    left -= width
    save.plan.rooms.push(Room { kind: :passage, floor: 0, left, width })
  }

  while right <= plot_reach - right_margin {
    width = min(12, plot_reach + 1 - right_margin - right)
    save.plan.rooms.push(Room { kind: :passage, floor: 0, left: right, width })
    right += width
  }

  for edit room in save.plan.rooms { room.is_locked = room.can_lock() }

  save.restore() else panic("a house may fill the plot")
}

test "a room that the plot has no space for is refused" {
  var tale = sprawling_tale(0, 0)
  expect tale.add_room(:ballroom) fails _
}

type Margin = Int where 0 <= it <= 7

test "near the edge of the plot, a change is made or refused, and the house can be drawn" (
  left: Margin,
  right: Margin,
  kind: Kind,
  step: Step,
) {
  var tale = sprawling_tale(left, right)

  for change in [Step.add(kind), step] {
    perform(edit tale, change) catch _ { continue }
    expect Saved.of(tale).restore() == tale
    expect not compose(tale.house, tale.brief, :midnight).is_empty()
  }
}
