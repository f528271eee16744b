import json
import test_tabs { BoundingBox, BrowserTab, css, open_tab }
import ../brief { Brief, Dials }
import ../helpers { open_example, open_saved, room }
import ../household { household }
import ../rules/plan { Level, Plan, Shaft, Stair, Width }
import ../saved { Saved }

with test_tabs

fn family(level: Int) -> List<Resident> {
  household(Dials { family: level }).filter(it => it.station is :adult | :child)
}

fn face_of(tab: BrowserTab, resident: Resident) -> BoundingBox {
  tab.bounding_box(css("[data-name='{resident.role}'] > [d^='M1 49a8']"))
}

test "Highmarch's ten diners are all in the dining room, and each is clear of every other's face" {
  tab = open_tab("/")
  open_example(tab, "Highmarch")
  tab.click("Dinner")
  dining_room = tab.bounding_box(room("Dining room"))
  faces = family(5).map(it => face_of(tab, it))
  expect faces.size == 10
  for i, resident in family(5) {
    figure = tab.bounding_box(css("[data-name='{resident.role}']"))
    expect helpers.fits_across(figure, dining_room) and figure.overlaps(dining_room)
    expect faces.filter(it => it.overlaps(figure)) == [faces[i]]
  }
}

// The builder narrows a dining room only where it's short of space.
fn with_dining_room(width: Width, family: Level) -> Saved {
  plan = Plan {
    rooms: [
      Room { kind: :hall, floor: 0, left: -2, width: 4 },
      Room { kind: :dining_room, floor: 0, left: 2, width, wish: 1 },
      Room { kind: :cellar_stairs, floor: -1, left: -2, width: 4 },
      Room { kind: :kitchen, floor: -1, left: 2, width, wish: 0 },
    ],
    stairs: [Stair { floor: -1, column: 0 }],
    shaft: Shaft { column: 2, kitchen_floor: -1, dining_floor: 0 },
  }

  Saved { title: "", brief: Brief(1, Dials { family }, []), plan, names: Map() }
}

// The box around a round face has empty corners, which a neighbor may touch in a crowded room.
fn features_of(face: BoundingBox) -> BoundingBox {
  (across, down) = (face.width * 0.15, face.height * 0.15)
  BoundingBox {
    x: face.x + across,
    y: face.y + down,
    width: face.width - 2.0 * across,
    height: face.height - 2.0 * down,
  }
}

test "no part of a diner is drawn over another's face, in a dining room of any width" {
  set_time_limit(120s)
  (width, level) = each((4, 5), (5, 5), (6, 5), (4, 4), (4, 3), (5, 2), (5, 1))
  tab = open_saved(json.encode(with_dining_room(width, level)))
  tab.click("Dinner")
  for resident in family(level) {
    face = face_of(tab, resident)
    expect helpers.fits_across(face, tab.bounding_box(room("Dining room")))
    for other in family(level) {
      in_front = css("[data-name='{resident.role}'] ~ [data-name='{other.role}'] > path")
      if tab.count(in_front) == 0 { continue }

      covers = tab.bounding_boxes(in_front).any(it => it.overlaps(features_of(face)))
      expect (if covers { "{other.name} hides {resident.name}" } else { "" }) == ""
    }
  }
}
