// Puts a room into words that a storyteller could use.
import ./rules/house { House }
import ./rules/plan { Floor, Room }
import ./scene/furnishing { furnish }
import ./tale { Tale }
import ./whereabouts { Presence }

const ordinals: [Str; 10] = [
  "Ground", "Second", "Third", "Fourth", "Fifth", "Sixth", "Seventh", "Eighth", "Ninth", "Tenth",
]

pub fn floor_name(floor: Floor) -> Text {
  if floor < 0 { "Cellar" } else { "{ordinals[floor]} floor" }
}

fn listed(items: [Text]) -> Text {
  if items.size < 2 { return items.join("") }

  "{items[..items.size - 1].join(", ")} and {items[items.size - 1]}"
}

pub fn company(tale: Tale, everyone: [Presence], position: Size) -> Text {
  names = everyone.filter(it => it.room == position).map(it => tale.resident_name(it.resident))
  match names.size {
    0 => "Nobody is here just now."
    1 => "{names[0]} is here."
    else => "{listed(names)} are here."
  }
}

pub fn inventory(house: House, room: Room) -> Text {
  var names = List<Text>()
  if room.fireplace is not none {
    names.push(if room.kind == :kitchen { "a range" } else { "a fireplace" })
  }

  if room.kind.use == :essential { names.push("a hatch for the dumbwaiter") }
  for thing in furnish(room, house).sorted_by(it => -it.piece.width) {
    if not names.has(thing.piece.name) { names.push(thing.piece.name) }
  }

  if names.is_empty() { "It’s quite empty." } else { "Look for {listed(names)}." }
}

type Move = left | right | up | down | up_spiral | down_spiral

fn move_between(from: Room, to: Room) -> Move {
  if from.floor == to.floor {
    return if to.left < from.left { :left } else { :right }
  }

  if from.kind.use == :stairwell {
    return if to.floor > from.floor { :up } else { :down }
  }

  if to.floor > from.floor { :up_spiral } else { :down_spiral }
}

// Follows the house's route, and tells each run of like moves as one leg.
pub fn directions(tale: Tale, position: Size) -> Text {
  rooms = tale.house.routes[position].map(step => tale.house.rooms[step])
  var legs = List<Text>(), passed = List<Text>()
  for i in 1..rooms.size {
    move = move_between(rooms[i - 1], rooms[i])
    if rooms.get(i + 1) is some(next) and move_between(rooms[i], next) == move {
      passed.push(in_a_sentence(tale, rooms[i]))
    } else {
      is_halfway = move is :left | :right and i + 1 < rooms.size
      arrival = if is_halfway { " into {in_a_sentence(tale, rooms[i])}" } else { "" }
      legs.push(leg(move, passed) + arrival)
      passed.clear()
    }
  }

  if legs.is_empty() { return "The front door opens into it." }

  "From the front door, {legs.join(", then ")}."
}

fn leg(move: Move, passed: [Text]) -> Text {
  flights = (passed.size + 1).with_noun("flight", "flights")
  through = if passed.is_empty() { "" } else { " through {listed(passed)}" }
  match move {
    :left | :right => "go {move.name}{through}"
    :up | :down => "go {move.name} {flights}"
    :up_spiral => "climb the spiral stair{through}"
    :down_spiral => "go down the spiral stair{through}"
  }
}

fn in_a_sentence(tale: Tale, room: Room) -> Text {
  name = tale.room_name(room)
  if name == room.kind.title { "the {name.lower_ascii()}" } else { name }
}
