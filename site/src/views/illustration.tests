// The claims are about a House. These tests measure what the browser draws of one.
import json
import random
import test_tabs { BoundingBox, BrowserTab, css, open_tab }
import ../brief { Brief, Dial, Dials }
import ../helpers { drawn, lock_tale_at_random, open_saved, room, saved_by, stair_in_shaft }
import ../rules/kinds { Kind }
import ../rules/plan { Plan, room_at }
import ../saved { Saved }
import ../scene/figure { storey_height }
import ../tale { Tale }

with test_tabs

fn boxes(tab: BrowserTab, name: Str) -> List<BoundingBox> {
  if drawn(tab, name) == 0 { [] } else { tab.bounding_boxes(css("[data-name='{name}']")) }
}

fn middle(box: BoundingBox) -> F64 { box.x + box.width / 2.0 }

fn spans(box: BoundingBox, x: F64) -> Bool { box.x < x < box.x + box.width }

fn stands_in(thing: BoundingBox, place: BoundingBox) -> Bool {
  spans(place, middle(thing)) and place.y < thing.y + thing.height / 2.0 < place.y + place.height
}

// Where a cell is on the screen, as a part of the room that's drawn around it.
fn cell(plan: Plan, rooms: [BoundingBox], floor: Int, column: Int) -> BoundingBox {
  i = room_at(plan.rooms, floor, column) else panic("that cell is out of doors")
  width = rooms[i].width / F64(plan.rooms[i].width)
  BoundingBox { ..rooms[i], x: rooms[i].x + width * F64(column - plan.rooms[i].left), width }
}

fn head_of(box: BoundingBox) -> BoundingBox { BoundingBox { ..box, height: 0.0 } }

fn foot_of(box: BoundingBox) -> BoundingBox {
  BoundingBox { ..box, y: box.y + box.height, height: 0.0 }
}

// Each fire burns in its own cell. A stack rises from the lowest one in each column, to well over
// the highest room there.
fn expect_flues_drawn(tab: BrowserTab, plan: Plan, rooms: [BoundingBox]) {
  hearths =
    plan.rooms.filter_map(it => it.fireplace.map(column => cell(plan, rooms, it.floor, column)))
  fires = boxes(tab, "a fireplace")
  expect fires.size == hearths.size
    and hearths.all(hearth => fires.any(it => stands_in(it, hearth)))

  flues = boxes(tab, "a flue")
  for fire in fires {
    expect flues.any(it => it.overlaps(fire) and spans(it, middle(fire)))
  }

  // This is just the brickwork, since smoke would make a flue seem taller.
  stacks = tab.bounding_boxes(css("[data-name='a flue'] > :nth-child(1 of :not(.drift))"))
  expect stacks.size == Set.of(plan.rooms.filter_map(it => it.fireplace)).size
  for hearth in hearths {
    [stack] = stacks.filter(it => spans(hearth, middle(it))) else panic("expected one flue")
    expect stack.y + stack.height > hearth.y
    expect hearths.any(it => stands_in(foot_of(stack), it))
    for above in rooms.filter(it => spans(it, middle(hearth))) {
      expect stack.y < above.y - above.height / 2.0
    }
  }
}

fn expect_shaft_drawn(tab: BrowserTab, plan: Plan, rooms: [BoundingBox]) {
  [shaft] = boxes(tab, "the dumbwaiter") else panic("expected one dumbwaiter")
  floors =
    [Kind.kitchen, :dining_room].map(kind => plan.rooms.filter(it => it.kind == kind)[0].floor)
  expect stands_in(foot_of(shaft), cell(plan, rooms, min(floors[0], floors[1]), plan.shaft.column))
  expect stands_in(head_of(shaft), cell(plan, rooms, max(floors[0], floors[1]), plan.shaft.column))
  for title in ["Kitchen", "Dining room"] {
    served = tab.bounding_box(room(title))
    expect spans(served, middle(shaft))
      and shaft.y < served.y + served.height / 2.0 < shaft.y + shaft.height
  }

  style = tab.attribute(css("[data-name='the dumbwaiter']"), "style") else ""
  expect style.contains("--travel: {(floors[1] - floors[0]) * storey_height};")
}

// Each stair climbs from its cell to the one above, and keeps clear of the fires and the shaft.
fn expect_stairs_drawn(tab: BrowserTab, plan: Plan, rooms: [BoundingBox]) {
  (spirals, flights) = (boxes(tab, "a spiral stair"), boxes(tab, "a flight of stairs"))
  expect spirals.size + flights.size == plan.stairs.size
  for stair in plan.stairs {
    lower = cell(plan, rooms, stair.floor, stair.column)
    upper = cell(plan, rooms, stair.floor + 1, stair.column)
    expect (if stair.is_spiral { spirals } else { flights }).any(
      it => stands_in(foot_of(it), lower) and stands_in(head_of(it), upper)
    )
  }

  obstacles = boxes(tab, "a fireplace") + boxes(tab, "the dumbwaiter")
  for stair in spirals + flights { expect not obstacles.any(it => it.overlaps(stair)) }
}

fn expect_doorways_drawn(tab: BrowserTab, plan: Plan, rooms: [BoundingBox]) {
  doorways = boxes(tab, "a doorway")
  beyond = plan.rooms.filter(it => room_at(plan.rooms, it.floor, it.left - 1) is not none)
  expect doorways.size == beyond.size
  for next in beyond {
    expect doorways.any(it => stands_in(it, cell(plan, rooms, next.floor, next.left)))
  }

  expect stands_in(boxes(tab, "the front door")[0], tab.bounding_box(room("Front hall")))
}

fn expect_saved_plan_drawn(tab: BrowserTab) {
  (plan, rooms) = (saved_by(tab).plan, tab.bounding_boxes(css(".room")))
  expect rooms.size == plan.rooms.size
  expect_flues_drawn(tab, plan, rooms)
  expect_shaft_drawn(tab, plan, rooms)
  expect_stairs_drawn(tab, plan, rooms)
  expect_doorways_drawn(tab, plan, rooms)
}

test "the flues, the shaft and the doors are drawn where they lead" {
  set_time_limit(120s)
  tab = open_tab("/")
  for eccentricity in ["0", "4", "5"] {
    tab.type("Eccentricity", eccentricity)
    expect_saved_plan_drawn(tab)
    expect drawn(tab, "a fireplace") >= 3

    // With no room locked, there's one way into each room but the hall.
    ways = ["a doorway", "a flight of stairs", "a spiral stair"].sum(name => drawn(tab, name))
    expect ways == tab.count(css(".room")) - 1
    tab.click("Rebuild")
  }
}

test "a house that's lowered and raised around locked rooms is drawn as it's planned" {
  set_time_limit(120s)
  tab = open_tab("/")
  for title in ["Observatory", "Dining room", "Music room"] { tab.click("Lock {title}") }

  for (dial, level) in [("Wealth", "4"), ("Height", "0"), ("Eccentricity", "5"), ("Height", "5")] {
    tab.type(dial, level)
    expect_saved_plan_drawn(tab)
  }
}

test "a turret that was widened for its stair is drawn as it's planned" {
  tab = open_saved(stair_in_shaft)
  tab.press_in(room("Dining room"), "enter")
  tab.click("Lock")
  tab.click("Rebuild")
  expect tab.count(css(".room[aria-label='Nook, Second floor']")) == 2
  expect_saved_plan_drawn(tab)
}

// Each run takes seconds, so this draws its own few cases.
test "any house is drawn as it's planned, around any locks" {
  set_time_limit(120s)
  var rng = random.new(each(0..12))
  var tale = Tale("", Brief(0, Dials { height: 5 }, Kind.all.filter(_ => rng.chance(0.25))))
  tab = open_tab("/")
  for _ in 0..3 {
    for dial in Dial.all.filter(it => it != :height) { tale.turn(dial, rng.below(6)) }
    lock_tale_at_random(edit tale, edit rng, 0.25)
    tale.turn(:height, rng.below(6))
    tale.reshuffle(u32.wrap(rng.next()))
    expect tale.house.rooms.any(it => it.is_locked)
    tab.store(:local, "tale", json.encode(Saved.of(tale)))
    expect_saved_plan_drawn(tab)
  }
}

test "the dumbwaiter's car travels the two floors from the kitchen to the dining room" {
  tab = open_tab("/")
  style = tab.attribute(css("[data-name='the dumbwaiter']"), "style") else ""
  expect style.contains("--travel: 268")
}

test "the residents are drawn in the rooms where they're said to be" {
  tab = open_tab("/")
  for (hour, title) in [("Dinner", "Dining room"), ("Midnight", "Nursery")] {
    tab.click(hour)
    expect stands_in(boxes(tab, "eldest son")[0], tab.bounding_box(room(title)))
  }
}
