// Keeps fireplaces and stairs from crowding out a room's furniture, or each other.
import ../rules/plan { Plan, Room }

// Whether a fireplace, the shaft or a stair stands in this column of the room.
pub fn is_taken(column: Int, room: Room, plan: Plan) -> Bool {
  room.has_fire_or_shaft(column, plan.shaft)
    or plan.stairs.any(stair => stair.column == column and stair.touches(room))
}

// A stair can't stand in a fire or in the shaft, or take the last place for a kitchen's range.
pub fn admits_stair(column: Int, room: Room, plan: Plan) -> Bool {
  if room.has_fire_or_shaft(column, plan.shaft) { return false }
  if room.kind != :kitchen or room.fireplace is not none { return true }

  for other in room.left..room.right() {
    if other != column and not is_taken(other, room, plan) { return true }
  }

  false
}

// Whether something in this column would leave two side by side, as a bed or a table needs.
pub fn leaves_space(column: Int, room: Room, plan: Plan) -> Bool {
  for start in room.left..room.right() - 1 {
    if [start, start + 1].all(it => it != column and not is_taken(it, room, plan)) { return true }
  }

  false
}
