// A House is a plan that keeps the rules. The page draws nothing else, and the only ways to get one
// are `inspect`, for a new plan, and `reopen`, for one that was a House before.
import ./flues { Flue, run_flues, vents }
import ./plan { Column, Decor, Level, Plan, Room, Shaft, Stair, is_indoors, plot_reach }
import ./routes { Route, find_routes, leads_to }

pub type Fault =
  | shared_cell
  | off_the_plot
  | unreachable_room
  | stray_stair
  | blocked_stair
  | stray_fireplace
  | bad_flue
  | bad_shaft

pub type House {
  pub readonly rooms: List<Room>,
  pub readonly stairs: List<Stair>,
  pub readonly shaft: Shaft,
  pub readonly flues: List<Flue>,
  pub readonly routes: List<Route>,
}
  // No grid cell belongs to two rooms.
  claim has_no_shared_cell(@rooms)
  // Every cell has a Column, so a fireplace, a stair or a piece of furniture may go in any of them.
  claim every room in @rooms { room.left + room.width - 1 <= plot_reach }
  // Every room can be reached from the front door.
  claim @routes.size == @rooms.size
  claim every i in 0..@rooms.size { leads_to(@routes[i], i, @rooms, @stairs) }
  // Every stair has its foot in one room, and its head in the room above.
  claim every stair in @stairs {
    (any lower in @rooms { lower.has_cell(stair.floor, stair.column) })
      and (any upper in @rooms { upper.has_cell(stair.floor + 1, stair.column) })
  }
  // The page used to build spiral stairs in fireplaces and in the shaft, and its saves have to
  // open.
  claim every stair in @stairs { stair.is_spiral or has_clear_ends(stair, @rooms, @shaft) }
  // Every fireplace has a flue to the roof.
  claim every room in @rooms {
    if room.fireplace is some(column) {
      room.spans(column) and (any flue in @flues { vents(flue, room.floor, column, @rooms) })
    }
  }
  // No smoke comes out of the lawn, or gets into the dinner.
  claim every flue in @flues { flue.top >= 0 and flue.column != @shaft.column }
  // One straight shaft serves the kitchen and the dining room, and is indoors all the way.
  claim any room in @rooms { room.kind == :kitchen }
  claim any room in @rooms { room.kind == :dining_room }
  claim every room in @rooms {
    (if room.kind == :kitchen { room.has_cell(@shaft.kitchen_floor, @shaft.column) })
      and (if room.kind == :dining_room { room.has_cell(@shaft.dining_floor, @shaft.column) })
  }
  claim every floor in @shaft.bottom()..=@shaft.top() { is_indoors(@rooms, floor, @shaft.column) }

spec fn has_no_shared_cell(rooms: [Room]) -> Bool {
  every i in 0..rooms.size {
    every j in 0..i {
      every column in rooms[i].left..rooms[i].right() {
        not rooms[j].has_cell(rooms[i].floor, column)
      }
    }
  }
}

// Nobody steps on or off the stair in a fireplace, or in the dumbwaiter's shaft.
pub spec fn has_clear_ends(stair: Stair, rooms: [Room], shaft: Shaft) -> Bool {
  (every room in rooms {
    if room.fireplace == stair.column {
      room.floor != stair.floor and room.floor != stair.floor + 1
    }
  })
    and (if shaft.column == stair.column {
      stair.floor + 1 < shaft.bottom() or stair.floor > shaft.top()
    })
}

fn are_apart(rooms: [Room]) -> Bool {
  claim if result { has_no_shared_cell(rooms) }

  for i, room in rooms {
    if rooms[..i].any(other => room.overlaps(other)) { return false }
  }

  true
}

fn is_on_shaft(room: Room, shaft: Shaft) -> Bool {
  match room.kind {
    :kitchen => room.has_cell(shaft.kitchen_floor, shaft.column)
    :dining_room => room.has_cell(shaft.dining_floor, shaft.column)
    else => true
  }
}

fn serves_dinner(shaft: Shaft, rooms: [Room]) -> Bool {
  for floor in shaft.bottom()..=shaft.top() {
    if not is_indoors(rooms, floor, shaft.column) { return false }
  }

  rooms.any(room => room.kind == :kitchen)
    and rooms.any(room => room.kind == :dining_room)
    and rooms.all(room => is_on_shaft(room, shaft))
}

fn leads_somewhere(stair: Stair, rooms: [Room]) -> Bool {
  is_indoors(rooms, stair.floor, stair.column) and is_indoors(rooms, stair.floor + 1, stair.column)
}

fn is_blocked(stair: Stair, rooms: [Room], shaft: Shaft) -> Bool {
  rooms.any(room => stair.touches(room) and room.has_fire_or_shaft(stair.column, shaft))
}

pub fn inspect(take proposal: Plan) -> House fails Fault {
  claim if succeeds { result.plan() == proposal }
  claim if succeeds {
    every stair in result.stairs { has_clear_ends(stair, result.rooms, result.shaft) }
  }

  house = reopen(proposal)
  if house.stairs.any(stair => is_blocked(stair, house.rooms, house.shaft)) {
    fail Fault.blocked_stair
  }

  house
}

// Like `inspect`, except that it lets a spiral stair stand in a fireplace or in the shaft.
pub fn reopen(take proposal: Plan) -> House fails Fault {
  claim if succeeds { result.plan() == proposal }

  Plan { rooms, stairs, shaft } = take proposal
  if not are_apart(rooms) { fail Fault.shared_cell }
  if rooms.any(room => room.right() - 1 > plot_reach) { fail Fault.off_the_plot }
  if not serves_dinner(shaft, rooms) { fail Fault.bad_shaft }
  if rooms.any(room => room.fireplace is some(column) and not room.spans(column)) {
    fail Fault.stray_fireplace
  }

  flues = run_flues(rooms)
  if flues.any(flue => flue.top < 0 or flue.column == shaft.column) { fail Fault.bad_flue }

  routes = find_routes(rooms, stairs)
  if routes.any(route => route.is_empty()) { fail Fault.unreachable_room }
  if not stairs.all(stair => leads_somewhere(stair, rooms)) { fail Fault.stray_stair }
  if stairs.any(stair => not stair.is_spiral and is_blocked(stair, rooms, shaft)) {
    fail Fault.blocked_stair
  }

  House { rooms, stairs, shaft, flues, routes }
}

pub fn House.plan(self) -> Plan { Plan { rooms: @rooms, stairs: @stairs, shaft: @shaft } }

// For a change that no rule looks at, such as to a room's lock or its decor.
fn House.retouch(edit self, take rooms: List<Room>) {
  claim @rooms == rooms and @stairs == old @stairs and @shaft == old @shaft

  self = reopen(Plan { rooms, stairs: copy @stairs, shaft: @shaft }) catch _ {
    panic("a retouch broke a rule")
  }
}

// The columns in which a flue starts in the room, or passes through it.
pub fn House.flues_in(self, room: Room) -> List<Column> {
  @flues
    .filter(flue => room.spans(flue.column) and flue.bottom <= room.floor)
    .map(flue => flue.column)
}

// The stair that both the trail and the written directions take from one room to the other.
pub fn House.stair_between(self, from: Room, to: Room) -> Stair? {
  @stairs.first_where(stair => stair.climbs(from, to) or stair.climbs(to, from))
}

// The room has this lock, and is otherwise as it was, apart from its note of its flues.
pub spec fn is_relocked(before: Room, after: Room, is_locked: Bool) -> Bool {
  after == Room { ..before, is_locked, decor: Decor { ..before.decor, flues: after.decor.flues } }
}

fn House.with_lock(self, room: Room, is_locked: Bool) -> Room {
  flues = if is_locked { some(room.decor.flues else @flues_in(room)) } else { none }
  Room { ..room, is_locked, decor: Decor { ..room.decor, flues } }
}

pub fn House.toggle_lock(edit self, position: Size) {
  var rooms = @rooms
  rooms[position] =
    @with_lock(rooms[position], rooms[position].can_lock() and not rooms[position].is_locked)
  @retouch(rooms)
}

pub fn House.unlock_all(edit self) { @retouch(@rooms.map(room => @with_lock(room, false))) }

// An earlier version of the page locked rooms without noting their flues.
pub fn House.renew_locks(edit self) {
  @retouch(@rooms.map(room => @with_lock(room, room.is_locked)))
}

pub fn House.set_clutter(edit self, clutter: Level) {
  @retouch(@rooms.map(room => if room.is_locked {
    room
  } else {
    Room { ..room, decor: Decor { ..room.decor, clutter } }
  }))
}

// Puts the room's fireplace in this column, or takes it out, and runs the flues again.
pub fn House.set_fireplace(edit self, position: Size, fireplace: Column?) fails Fault {
  require position < @rooms.size

  var plan = @plan()
  plan.rooms[position].fireplace = fireplace

  // `inspect` would refuse an old save for a stair that's in some other room's fireplace.
  if @stairs.any(stair => stair.column == fireplace and stair.touches(@rooms[position])) {
    fail Fault.blocked_stair
  }

  self = reopen(plan)
}
