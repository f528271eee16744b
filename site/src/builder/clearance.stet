// Keeps fireplaces and stairs from crowding out a room's furniture, or each other.
import ../brief { Wish }
import ../choices/fires { Fire, fire_asked_of }
import ../rules/plan { Plan, Room }

// Whether a fireplace, the shaft or a stair stands in this column of the room.
pub fn has_fixture(column: Int, room: Room, plan: Plan) -> Bool {
  room.has_fire_or_shaft(column, plan.shaft)
    or plan.stairs.any(stair => stair.column == column and stair.touches(room))
}

// Where a fireplace could go. No flue shares the shaft's column, even above or below the shaft.
pub fn hearth_columns(room: Room, plan: Plan) -> List<Int> {
  List
    .filled_by(room.width, i => room.left + i)
    .filter(column => column != plan.shaft.column and not has_fixture(column, room, plan))
}

// A stair can't stand in a fire or in the shaft, or take the last place for a kitchen's range or
// for a fireplace that was asked for.
pub fn admits_stair(column: Int, room: Room, plan: Plan, wishes: [Wish]) -> Bool {
  if room.has_fire_or_shaft(column, plan.shaft) { return false }

  needs_fire = room.kind == :kitchen or fire_asked_of(room, wishes) == Fire.yes
  if not needs_fire or room.fireplace is not none { return true }

  hearth_columns(room, plan).any(other => other != column)
}

// Whether something in this column would leave two side by side, as a bed or a table needs. A room
// that was locked may have an aisle whose stair has gone.
pub fn leaves_space(column: Int, room: Room, plan: Plan) -> Bool {
  for start in room.left..room.right() - 1 {
    if [start, start + 1].all(
      it => it != column
        and not has_fixture(it, room, plan)
        and room.aisles.all(aisle => aisle != it)
    ) {
      return true
    }
  }

  false
}
