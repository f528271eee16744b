// Puts a room into words that a storyteller could use.
import ./rules/house { House }
import ./rules/plan { Floor, Room }
import ./scene/furnishing { furnish }
import ./tale { Tale }
import ./whereabouts { Presence }

// There's one for each floor, and for each column of the widest room.
const ordinals: [Str; 12] = [
  "First", "Second", "Third", "Fourth", "Fifth", "Sixth", "Seventh", "Eighth", "Ninth", "Tenth",
  "Eleventh", "Twelfth",
]

pub fn floor_name(floor: Floor) -> Text {
  if floor < 0 { "Cellar" } else if floor == 0 { "Ground floor" } else { "{ordinals[floor]} floor" }
}

pub fn listed(items: [Text]) -> Text {
  if items.size < 2 { return items.join("") }

  "{items[..items.size - 1].join(", ")} and {items[items.size - 1]}"
}

pub fn company(tale: Tale, everyone: [Presence], position: Size) -> Text {
  names = everyone.filter(it => it.room == position).map(it => tale.resident_name(it.resident))
  match names.size {
    0 => "Nobody is here just now."
    1 => "{names[0]} is here."
    else => "{listed(names)} are here."
  }
}

pub fn inventory(house: House, room: Room) -> Text {
  var names = List<Text>()
  if room.fireplace is not none {
    names.push(if room.kind == :kitchen { "a range" } else { "a fireplace" })
  }

  if room.kind.use == :essential { names.push("a hatch for the dumbwaiter") }
  for thing in furnish(room, house).sorted_by(it => -it.piece.width) {
    if not names.has(thing.piece.name) { names.push(thing.piece.name) }
  }

  if names.is_empty() { "It’s quite empty." } else { "Look for {listed(names)}." }
}

type Move = left | right | up | down | up_spiral | down_spiral

fn move_between(house: House, from: Room, to: Room) -> Move {
  stair = house.stair_between(from, to) else return if to.left < from.left { :left } else { :right }
  if not stair.is_spiral {
    return if to.floor > from.floor { :up } else { :down }
  }

  if to.floor > from.floor { :up_spiral } else { :down_spiral }
}

// Names the spiral stair between these rooms, if the first has others that go the same way.
fn which_spiral(house: House, from: Room, to: Room) -> Text? {
  taken = try house.stair_between(from, to)
  spirals = house.stairs.filter(it => it.is_spiral and it.floor == taken.floor and it.touches(from))
  columns = Set.of(spirals.map(it => it.column))
  if not taken.is_spiral or columns.size == 1 { return none }

  place = columns.count(column => column < taken.column)
  if columns.size > 2 {
    return "the {ordinals[place].lower_ascii()} spiral stair from the left"
  }

  if place == 0 { "the left-hand spiral stair" } else { "the right-hand spiral stair" }
}

// Follows the house's route, and tells each run of like moves as one leg. A choice of stairs always
// begins a leg.
pub fn directions(tale: Tale, position: Size) -> Text {
  house = tale.house
  rooms = house.routes[position].map(step => house.rooms[step])
  var legs = List<Text>(), start = 0
  for i in 1..rooms.size {
    move = move_between(house, rooms[i - 1], rooms[i])
    goes_on = rooms.get(i + 1) is some(next) and move_between(house, rooms[i], next) == move
    if goes_on and which_spiral(house, rooms[i], rooms[i + 1]) is none { continue }

    passed = rooms[start + 1..i].map(room => in_a_sentence(tale, room))
    spiral = which_spiral(house, rooms[start], rooms[start + 1]) else "the spiral stair"
    is_halfway = goes_on or (move is :left | :right and i + 1 < rooms.size)
    arrival = if is_halfway { " into {in_a_sentence(tale, rooms[i])}" } else { "" }
    legs.push(leg(move, passed, spiral) + arrival)
    start = i
  }

  if legs.is_empty() { return "The front door opens into it." }

  "From the front door, {legs.join(", then ")}."
}

fn leg(move: Move, passed: [Text], spiral: Str) -> Text {
  flights = (passed.size + 1).with_noun("flight", "flights")
  through = if passed.is_empty() { "" } else { " through {listed(passed)}" }
  match move {
    :left | :right => "go {move.name}{through}"
    :up | :down => "go {move.name} {flights}"
    :up_spiral => "climb {spiral}{through}"
    :down_spiral => "go down {spiral}{through}"
  }
}

fn in_a_sentence(tale: Tale, room: Room) -> Text {
  name = tale.room_name(room)
  if name == room.kind.title { "the {name.lower_ascii()}" } else { name }
}
