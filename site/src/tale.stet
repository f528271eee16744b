// All of the storyteller's work, and the changes that she can make to it.
import ./brief { Brief, Dial }
import ./builder/builder { build, rebuild }
import ./rules/house { House }
import ./rules/plan { Level, Room }

pub data Tale { title: Text, brief: Brief, house: House }

pub fn Tale.new(title: Str, brief: Brief) -> Tale { Tale { title, brief, house: build(brief) } }

fn Tale.regrow(edit self) { @house = rebuild(@house, @brief) }

pub fn Tale.reshuffle(edit self, seed: u32) {
  @brief.seed = seed
  @regrow()
}

pub fn Tale.turn(edit self, dial: Dial, level: Level) {
  if @brief.dials.level(dial) == level { return }
  @brief.dials.turn(dial, level)
  if dial != :clutter { return @regrow() }

  // Clutter is no reason to move a wall.
  @house.retouch(rooms => {
    for edit room in rooms {
      if not room.is_locked { room.decor.clutter = level }
    }
  })
}

pub fn Tale.room_name(self, room: Room) -> Text {
  name = @brief.wishes.first_where(wish => room.wish == wish.id)?.name else ""
  or_default(name, room.kind.title)
}

pub fn Tale.house_name(self) -> Text { or_default(@title, "A house with no name") }

fn or_default(name: Str, default: Str) -> Text {
  if name.is_blank() { default } else { name.trim() }
}
