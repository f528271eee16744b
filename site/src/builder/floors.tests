import ../brief { Brief, Dials }
import ../rules/kinds { Kind }
import ../rules/plan { Room }
import ./orders { order_for }

type Reach = Int where 0 <= it <= 30

const hall = Room { kind: :hall, floor: 0, left: -2, width: 4 }

fn filled(fixed: [Room], left: Int, right: Int, kinds: [Kind], seed: u32 = 1) -> List<Room> {
  brief = Brief(seed, Dials {}, [])
  var plot = Plot(brief, fixed)
  fill_floor(edit plot, 0, left, right, kinds.map(kind => order_for(kind, 0, brief)))
  plot.rooms_on(0)
}

fn outline(rooms: [Room]) -> Text {
  rooms.map(room => "{room.kind.name} {room.left}..{room.right()}").join(", ")
}

test "a room is squeezed or stretched to fit its wing" {
  expect outline(filled([hall], -2, 5, [:parlor])) == "hall -2..2, parlor 2..5"
  expect outline(filled([hall], -8, 2, [:parlor])) == "parlor -8..-2, hall -2..2"
}

test "a gap that's too small for a room becomes a nook" {
  study = Room { kind: :study, floor: 0, left: 4, width: 3 }
  expect outline(filled([hall, study], -3, 2, [:parlor]))
    == "parlor -5..-2, hall -2..2, nook 2..4, study 4..7"
}

test "a floor is always one unbroken row" (seed: u32, at: Reach, reach: Reach, kinds: List<Kind>) {
  wanted = kinds[..min(kinds.size, 24)].filter(kind => kind.use == :optional)
  study = Room { kind: :study, floor: 0, left: 2 + at, width: 3 }
  rooms = filled([hall, study], -reach, reach, wanted, seed: seed)
  for i in 1..rooms.size { expect rooms[i - 1].right() == rooms[i].left }

  expect rooms[0].left <= -reach and rooms[rooms.size - 1].right() >= reach
  expect rooms.count(room => room.kind.use == :optional) == wanted.size + 1
}
