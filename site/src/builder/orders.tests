fn names(brief: Brief, locked: [Room] = []) -> Text {
  orders_for(brief, locked).map(order => Text(order.kind.name)).sorted().join(" ")
}

test "a penniless hermit needs only a bed besides" {
  expect names(Brief(1, Dials {}, [])) == "bedroom dining_room kitchen"
}

test "a family of six with two servants sleeps two to a room" {
  expect names(Brief(1, Dials { family: 3, wealth: 3 }, []))
    == "bathroom bedroom bedroom dining_room kitchen laundry nursery pantry servants_room"
}

test "a listed room counts toward what the household expects" {
  expect names(Brief(1, Dials { wealth: 1 }, [:pantry, :bedroom, :bedroom]))
    == "bedroom bedroom dining_room kitchen pantry"
}

test "a locked room isn't ordered again" {
  locked = [
    Room { kind: :bedroom, floor: 0, left: 2, width: 4 },
    Room { kind: :kitchen, floor: -1, left: 2, width: 5, wish: 0 },
  ]
  expect names(Brief(1, Dials {}, []), locked) == "dining_room"
}
