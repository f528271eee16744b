// Floor 1:          [landing][bedroom ]
// Floor 0:          [hall   ][dining room]
// Cellar:           [stairs ][kitchen    ]
fn cottage() -> Plan {
  Plan {
    rooms: [
      Room { kind: :kitchen, floor: -1, left: 2, width: 5, fireplace: 3 },
      Room { kind: :dining_room, floor: 0, left: 2, width: 5, fireplace: 5 },
      Room { kind: :hall, floor: 0, left: -2, width: 4 },
      Room { kind: :cellar_stairs, floor: -1, left: -2, width: 4 },
      Room { kind: :landing, floor: 1, left: -2, width: 4 },
      Room { kind: :bedroom, floor: 1, left: 2, width: 3, fireplace: 3 },
    ],
    stairs: [Stair { floor: -1, column: 0 }, Stair { floor: 0, column: 0 }],
    shaft: Shaft { column: 6, kitchen_floor: -1, dining_floor: 0 },
  }
}

fn fault_after(change: fn(edit Plan)) -> Fault? {
  var proposal = cottage()
  change(edit proposal)
  _ = inspect(proposal) catch fault { return fault }
  none
}

test "a sound plan gets its routes and its flues" {
  house = inspect(cottage())
  expect house.routes == [[2, 3, 0], [2, 1], [2], [2, 3], [2, 4], [2, 4, 5]]
  expect house.flues
    == [Flue { column: 3, bottom: -1, top: 1 }, Flue { column: 5, bottom: 0, top: 0 }]
}

test "rooms may not share even one cell" {
  expect fault_after(it => it.rooms[5].left = 1) == :shared_cell
}

test "a room is cut off by a gap, a missing stair or a missing front door" {
  expect fault_after(it => it.rooms[5].left = 3) == :unreachable_room
  expect fault_after(it => it.stairs.truncate(1)) == :unreachable_room
  expect fault_after(it => it.rooms[2] = Room { kind: :hall, floor: 0, left: -1, width: 3 })
    == :unreachable_room
}

test "a flue may not start outside its room, share the shaft or end in the lawn" {
  expect fault_after(it => it.rooms[5].fireplace = 5) == :stray_fireplace
  expect fault_after(it => it.rooms[0].fireplace = 6) == :bad_flue
  expect fault_after(it => it.rooms.push(Room {
    kind: :laundry,
    floor: -1,
    left: 7,
    width: 3,
    fireplace: 8,
  })) == :bad_flue
}

test "the shaft has to end in a kitchen and a dining room" {
  expect fault_after(it => it.rooms[0].width = 4) == :bad_shaft
  expect fault_after(it => it.rooms[1].kind = :parlor) == :bad_shaft
  expect fault_after(it => it.rooms[5].kind = :kitchen) == :bad_shaft
}

test "a stair may not hang in the sky, or go through the roof or the lawn" {
  (floor, column) = each((3, 40), (1, 0), (0, 5), (-1, 7))
  stair = Stair { floor, column, is_spiral: each(false, true) }
  expect fault_after(it => it.stairs.push(stair)) == :stray_stair
}

test "a room that juts out can have a stair only where there's a room under it" {
  study = Room { kind: :study, floor: 1, left: 5, width: 3 }
  (column, fault) = each((4, none), (7, some(Fault.stray_stair)))
  expect fault_after(it => {
    it.rooms.push(study)
    it.stairs.push(Stair { floor: 0, column, is_spiral: true })
  }) == fault
}

test "a stair may not start or end in a fireplace, or in the shaft" {
  study = Room { kind: :study, floor: 1, left: 5, width: 3 }
  (floor, column) = each((0, 3), (-1, 3), (0, 5), (-1, 5), (0, 6), (-1, 6))
  stair = Stair { floor, column, is_spiral: each(false, true) }
  var proposal = cottage()
  proposal.rooms.push(study)
  proposal.stairs.push(stair)
  expect inspect(proposal) fails :blocked_stair

  // The page has saved spiral stairs like these, but never a flight.
  if stair.is_spiral {
    expect reopen(proposal).plan() == proposal
  } else {
    expect reopen(proposal) fails :blocked_stair
  }
}

test "a stair may pass a flue, or stand a floor above the shaft" {
  column = each(5, 6)
  expect fault_after(it => {
    for floor in 1..=2 {
      it.rooms.push(Room { kind: :study, floor, left: 5, width: 3 })
    }

    it.stairs.push(Stair { floor: 1, column, is_spiral: true })
  }) is none
}

test "a room may not run over the edge of the plot" {
  expect fault_after(it => it.rooms.push(Room {
    kind: :study,
    floor: 0,
    left: plot_reach - 1,
    width: 3,
  })) == :off_the_plot
}
