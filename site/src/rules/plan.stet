// A plan is a proposal for a house, on a grid of columns and floors. It may break any rule, until
// house.stet has passed it.
import ./kinds { Kind }

// The plot has room for the longest list of rooms on a single floor, and for turrets on the tallest
// house. Only a great many locked rooms can fill it. Floor 0 is the ground floor, and floor -1 is
// the cellar.
pub const plot_reach = 300
pub const top_floor = 9
pub const all_floors: List<Int> = List.filled_by(top_floor + 2, i => i - 1)

pub type Column = Int where -plot_reach <= it <= plot_reach
pub type Floor = Int where -1 <= it <= top_floor
pub type Width = Int where 1 <= it <= 12
pub type Level = Int where 0 <= it <= 5

// The front door is on the ground floor, in the far wall of this column.
pub const door_column = -2

// All that decides how a room is furnished. A room has its own copy, so that a locked room keeps
// its look when the dials turn.
pub data Decor {
  seed: u32 = 0,
  wealth: Level = 0,
  grandeur: Level = 0,
  eccentricity: Level = 0,
  clutter: Level = 0,
  // Nothing is hung over a flue. A locked room goes by the flues that it had when it was locked, so
  // this has their columns.
  flues: List<Column>? = none,
}

pub data Room {
  kind: Kind,
  floor: Floor,
  left: Column,
  width: Width,
  fireplace: Column? = none,
  aisles: List<Column> = [],  // Its furniture keeps out of these, to leave space for spiral stairs.
  wish: Int? = none,  // The id of the entry in the storyteller's list that asked for this room.
  decor: Decor = Decor {},
  is_locked: Bool = false,
}

// The first column past the room.
pub fn Room.right(self) -> Int { @left + @width }

// The stairwell never moves, so there's nothing to lock.
pub fn Room.can_lock(self) -> Bool { @kind.use != :stairwell }

// Whether visitors would see it, as they wouldn't a store room or a garret.
pub fn Room.is_for_show(self) -> Bool {
  @floor >= 0 and 1 <= @kind.loft <= 6 and @kind is not (:workshop | :box_room | :nook)
}

pub fn Room.spans(self, column: Int) -> Bool { @left <= column < @right() }

// Whether something in this column would leave just one on each side, so that a bed or a piano
// couldn't stand clear of it.
pub fn Room.is_split_by(self, column: Int) -> Bool { @width == 3 and column == @left + 1 }

pub fn Room.has_cell(self, floor: Int, column: Int) -> Bool {
  // The rules are all stated in cells, so this says just which ones a room has.
  claim result == (floor == @floor and 0 <= column - @left < @width)

  @floor == floor and @spans(column)
}

pub fn Room.overlaps(self, other: Room) -> Bool {
  @floor == other.floor and @left < other.right() and other.left < @right()
}

// Every wall that two rooms share has a doorway in it.
pub fn Room.is_beside(self, other: Room) -> Bool {
  @floor == other.floor and (@right() == other.left or other.right() == @left)
}

// A stair climbs from its cell to the cell above.
pub data Stair { floor: Floor, column: Column, is_spiral: Bool = false }

pub fn Stair.climbs(self, lower: Room, upper: Room) -> Bool {
  lower.has_cell(@floor, @column) and upper.has_cell(@floor + 1, @column)
}

pub fn Stair.touches(self, room: Room) -> Bool {
  room.has_cell(@floor, @column) or room.has_cell(@floor + 1, @column)
}

// The dumbwaiter's shaft has just one column, so it can only be straight.
pub data Shaft { column: Column, kitchen_floor: Floor, dining_floor: Floor }

pub fn Shaft.bottom(self) -> Floor {
  claim result <= @kitchen_floor and result <= @dining_floor
  claim result == @kitchen_floor or result == @dining_floor

  min(@kitchen_floor, @dining_floor)
}

pub fn Shaft.top(self) -> Floor {
  claim result >= @kitchen_floor and result >= @dining_floor
  claim result == @kitchen_floor or result == @dining_floor

  max(@kitchen_floor, @dining_floor)
}

pub fn Shaft.crosses(self, room: Room) -> Bool {
  claim result == (room.has_cell(room.floor, @column) and @bottom() <= room.floor <= @top())

  room.spans(@column) and @bottom() <= room.floor <= @top()
}

pub fn Shaft.column_in(self, room: Room) -> Column? {
  if @crosses(room) { @column } else { none }
}

pub fn Room.has_fire_or_shaft(self, column: Int, shaft: Shaft) -> Bool {
  @fireplace == column or (shaft.crosses(self) and shaft.column == column)
}

pub data Plan { rooms: List<Room>, stairs: List<Stair>, shaft: Shaft }

// The position of the room that has this cell.
pub fn room_at(rooms: [Room], floor: Int, column: Int) -> Size? {
  rooms.find_where(room => room.has_cell(floor, column))
}

pub fn is_indoors(rooms: [Room], floor: Int, column: Int) -> Bool {
  claim result == (any room in rooms { room.has_cell(floor, column) })

  rooms.any(room => room.has_cell(floor, column))
}
