test "a roof runs on over several rooms, and stops at a higher one" {
  rooms = [
    Room { kind: :study, floor: 1, left: 3, width: 3 },
    Room { kind: :parlor, floor: 0, left: 2, width: 5 },
    Room { kind: :hall, floor: 0, left: -2, width: 4 },
  ]
  expect open_stretches(rooms).map(it => "{it.room.floor}: {it.left}..{it.right}")
    == ["0: -2..3", "0: 6..7", "1: 3..6"]
}
