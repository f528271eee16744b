// Where the storyteller asks for a room to go.
import ../builder/stairwell
import ../rules/plan { Room }

// The top floor and the turrets have no `floor` of their own, since they follow the height.
pub table Storey | title: Str     | floor: Int? {
  cellar         | "Cellar"       | -1
  ground         | "Ground floor" | 0
  second         | "Second floor" | 1
  third          | "Third floor"  | 2
  fourth         | "Fourth floor" | 3
  fifth          | "Fifth floor"  | 4
  sixth          | "Sixth floor"  | 5
  top            | "Top floor"    | none
  turret         | "Turret"       | none
}

// `height` is the highest floor that the main stairs reach.
pub fn Storey.has(self, floor: Int, height: Int) -> Bool {
  match self {
    :top => floor == height
    :turret => floor > height
    else => @floor == floor and floor <= height
  }
}

pub table Wing | title: Str {
  left         | "Left"
  right        | "Right"
}

pub fn Wing.has(self, room: Room) -> Bool {
  if self == :left { room.right() <= stairwell.left } else { room.left >= stairwell.right }
}

// None stands for "Any". `next_to` is the id of another entry in the list.
pub data Place { storey: Storey? = none, wing: Wing? = none, next_to: Int? = none }

pub fn Place.is_asked(self) -> Bool {
  @storey is not none or @wing is not none or @next_to is not none
}

// What one of the three parts of a place is set to.
pub type Choice = storey(Storey?) | wing(Wing?) | next_to(Int?)

pub fn Choice.is_any(self) -> Bool { self is :storey(none) | :wing(none) | :next_to(none) }

pub fn Place.after(self, choice: Choice) -> Place {
  claim result.storey == if choice is :storey(storey) { storey } else { @storey }
  claim result.wing == if choice is :wing(wing) { wing } else { @wing }
  claim result.next_to == if choice is :next_to(next_to) { next_to } else { @next_to }

  match choice {
    :storey(storey) => Place { ..self, storey }
    :wing(wing) => Place { ..self, wing }
    :next_to(next_to) => Place { ..self, next_to }
  }
}
