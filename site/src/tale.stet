// All of the storyteller's work, and the changes that she can make to it.
import ./brief { Brief, Dial }
import ./builder/builder { build, rebuild }
import ./household { Resident }
import ./rules/house { House }
import ./rules/kinds { Kind }
import ./rules/plan { Level, Room }

pub data Tale { title: Text, brief: Brief, house: House, names: Map<Resident, Text> = Map() }

pub fn Tale.new(title: Str, brief: Brief) -> Tale { Tale { title, brief, house: build(brief) } }

fn Tale.regrow(edit self) { @house = rebuild(@house, @brief) }

pub fn Tale.reshuffle(edit self, seed: u32) {
  @brief.seed = seed
  @regrow()
}

pub fn Tale.turn(edit self, dial: Dial, level: Level) {
  if @brief.dials.level(dial) == level { return }
  @brief.dials.turn(dial, level)
  if dial != :clutter { return @regrow() }

  // Clutter is no reason to move a wall.
  @house.retouch(rooms => {
    for edit room in rooms {
      if not room.is_locked { room.decor.clutter = level }
    }
  })
}

pub fn Tale.add_room(edit self, kind: Kind) {
  @brief.add(kind)
  @regrow()
}

// A room that's struck from the list goes, even if it was locked.
pub fn Tale.remove_room(edit self, id: Int) {
  @brief.remove(id)
  if @house.rooms.find_where(room => room.wish == id and room.is_locked) is some(position) {
    @house.toggle_lock(position)
  }

  @regrow()
}

pub fn Tale.rename_room(edit self, id: Int, name: Str) {
  for edit wish in @brief.wishes {
    if wish.id == id { wish.name = name }
  }
}

pub fn Tale.unlock_all(edit self) {
  @house.retouch(rooms => {
    for edit room in rooms { room.is_locked = false }
  })
}

// Finds a room of an earlier house. A listed room is found wherever it has gone, and any other only
// if it hasn't moved.
pub fn Tale.find_again(self, earlier: Room) -> Size? {
  @house.rooms.find_where(room => {
    has_stayed = room.floor == earlier.floor and room.left == earlier.left
    room.kind == earlier.kind
      and room.wish == earlier.wish
      and (has_stayed or room.wish is not none)
  })
}

pub fn Tale.resident_name(self, resident: Resident) -> Text {
  or_default(@names.get(resident) else "", resident.first_name)
}

pub fn Tale.room_name(self, room: Room) -> Text {
  name = @brief.wishes.first_where(wish => room.wish == wish.id)?.name else ""
  or_default(name, room.kind.title)
}

pub fn Tale.house_name(self) -> Text { or_default(@title, "A house with no name") }

fn or_default(name: Str, default: Str) -> Text {
  if name.is_blank() { default } else { name.trim() }
}
