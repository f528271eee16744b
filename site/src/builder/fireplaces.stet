// Gives fireplaces to the rooms that can afford them or were asked to have one, lined up so that
// they share chimneys.
import ../brief { Wish }
import ../choices/fires { Fire, fire_asked_of }
import ../rules/plan { Plan, Room }
import ./clearance { has_fixture, hearth_columns, leaves_space }

pub fn add_fireplaces(edit plan: Plan, wishes: [Wish]) {
  for i in 0..plan.rooms.size {
    if wants_fire(plan.rooms[i]) { plan.rooms[i].fireplace = best_column(plan.rooms[i], plan) }
  }

  // Her choices come last, so that they don't sway the builder's for the other rooms.
  for i in 0..plan.rooms.size {
    fire = fire_asked_of(plan.rooms[i], wishes) else continue
    plan.rooms[i].fireplace = column_for(fire, plan.rooms[i], plan)
  }
}

// Where the room's fireplace is to be. One that was asked for goes in even if it crowds the
// furniture, but it splits the room only as a last resort.
pub fn column_for(fire: Fire, room: Room, plan: Plan) -> Int? {
  if fire == :no { return none }
  if room.fireplace is some(column) { return column }

  hearth_columns(room, plan)
    .max_by(column => (not room.is_split_by(column), merit(column, room, plan)))
}

fn wants_fire(room: Room) -> Bool {
  not room.is_locked
    and room.fireplace is none
    and room.kind.fire_from is some(wealth)
    and room.decor.wealth >= wealth
}

fn best_column(room: Room, plan: Plan) -> Int? {
  hearth_columns(room, plan)
    .filter(column => room.kind == :kitchen or leaves_space(column, room, plan))
    .max_by(column => merit(column, room, plan))
}

fn suits(column: Int, room: Room, plan: Plan) -> Bool {
  not has_fixture(column, room, plan) and leaves_space(column, room, plan)
}

fn merit(column: Int, room: Room, plan: Plan) -> Int {
  var score = if room.left < column < room.right() - 1 { 3 } else { 0 }
  if plan.rooms.any(other => other.fireplace == column) { score += 20 }
  if plan.stairs.any(stair => stair.column == column) { score -= 30 }
  if not suits(column, room, plan) { score -= 100 }
  for other in plan.rooms {
    if not other.spans(column) { continue }

    // A flue is welcome in a room that could share it, and is in the way in any other.
    if wants_fire(other) and suits(column, other, plan) {
      score += 4
    } else if other.floor > room.floor {
      score -= if other.is_locked { 10 } else { 2 }
    }
  }

  score
}
