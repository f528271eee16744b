// All of the storyteller's work, and the changes that she can make to it.
import unicode
import ./brief { Brief, Dial, Wish }
import ./builder/builder { build, is_kept, is_up_to_date, keeps_locks, rebuild }
import ./builder/fireplaces { column_for }
import ./choices/clashes { Clash }
import ./choices/fires { Fire, check_fires, is_heated_as_asked }
import ./choices/fit { fits, is_as_asked }
import ./choices/place { Choice, Place }
import ./choices/place_checks { check_locks, check_places }
import ./household { Resident }
import ./rules/house { House, has_clear_ends, is_relocked }
import ./rules/kinds { Kind }
import ./rules/plan { Level, Room }

// Other files can change it only through the methods here.
pub type Tale {
  pub readonly title: Text,
  pub readonly brief: Brief,
  pub readonly house: House,
  pub readonly names: Map<Resident, Text>,
}
  // Every room is where she asked.
  claim is_as_asked(@brief.wishes, @brief.dials.height, @house.rooms)
  // Every room has a fireplace if she said Yes, and none if she said No.
  claim is_heated_as_asked(@brief.wishes, @house.rooms)
  // A name that was deleted leaves no trace, so tales that read the same are equal.
  claim every _, name in @names { not name.is_empty() }
  // A change that's refused changes nothing.
  claim every method {
    if fails {
      identical(@brief, old @brief) and identical(@house, old @house)
    }
  }
  // No change loses a name, an entry of the list, a choice or a dial's setting that it isn't about.
  claim every method except [rename_house] { @title == old @title }
  claim every method except [rename_resident] { @names == old @names }
  claim every method except [add_room, remove_room, rename_room, ask, ask_for_fire, regrow] {
    @brief.wishes == old @brief.wishes
  }
  claim every method except [turn, regrow] { @brief.dials == old @brief.dials }
  // No change touches a locked room, apart from these three, which each say what they do.
  claim every method except [toggle_lock, unlock_all, remove_room] {
    keeps_locks(old @house, @house)
  }
  // A change either leaves every room and stair where it was, or builds a house that has no
  // unlocked crypt or wine cellar upstairs, and no stair in a fireplace or in the shaft. Choosing a
  // fireplace moves nothing either, as its own claims say.
  claim every method except [ask_for_fire] {
    is_laid_out_alike(old @house, @house) or is_up_to_date(@house)
  }

// The houses differ in nothing but their rooms' locks and decor.
spec fn is_laid_out_alike(before: House, after: House) -> Bool {
  after.stairs == before.stairs
    and after.shaft == before.shaft
    and after.rooms.size == before.rooms.size
    and (every i, room in after.rooms {
      room == Room { ..before.rooms[i], is_locked: room.is_locked, decor: room.decor }
    })
}

pub fn Tale.new(title: Str, brief: Brief) -> Tale {
  claim if succeeds { is_up_to_date(result.house) }

  Tale.of(title, brief, build(brief), Map())
}

// For a house that has already been built.
pub fn Tale.of(title: Str, brief: Brief, house: House, names: Map<Resident, Text>) -> Tale {
  proved require is_as_asked(brief.wishes, brief.dials.height, house.rooms)
  proved require is_heated_as_asked(brief.wishes, house.rooms)

  var typed = names
  typed.retain((_, name) => not name.is_empty())
  Tale { title, brief, house, names: typed }
}

fn Tale.regrow(edit self, take brief: Brief) {
  claim if succeeds { is_up_to_date(@house) and @brief == brief }

  @house = rebuild(@house, brief)
  @brief = brief
}

pub fn Tale.reshuffle(edit self, seed: u32) {
  claim if succeeds { is_up_to_date(@house) }

  @regrow(Brief { ..@brief, seed })
}

pub fn Tale.turn(edit self, dial: Dial, level: Level) {
  claim if succeeds { @brief.dials.level(dial) == level }
  claim every other: Dial {
    other == dial or @brief.dials.level(other) == old @brief.dials.level(other)
  }

  claim if succeeds and dial != :clutter and old @brief.dials.level(dial) != level {
    is_up_to_date(@house)
  }

  claim if dial == :clutter { succeeds and is_laid_out_alike(old @house, @house) }

  if @brief.dials.level(dial) == level { return }
  var brief = @brief
  brief.dials.turn(dial, level)
  if dial == :height {
    check_places(brief)
    check_locks(brief, @house.rooms.filter(room => room.is_locked))
  }

  if dial != :clutter { return @regrow(brief) }

  // Clutter is no reason to move a wall.
  @house.set_clutter(level)
  @brief = brief
}

pub fn Tale.add_room(edit self, kind: Kind) {
  claim if succeeds { is_up_to_date(@house) }
  claim every wish in old @brief.wishes { @brief.wishes.has(wish) }

  var brief = @brief
  brief.add(kind)
  @regrow(brief)
}

// A room that's struck from the list goes, even if it was locked.
pub fn Tale.remove_room(edit self, id: Int) {
  claim if succeeds { is_up_to_date(@house) }

  // The other entries stay as they were, except that none is left next to a room that has gone.
  claim every wish in old @brief.wishes {
    wish.id == id
      or @brief.wishes.has(
        if wish.place.next_to == id and succeeds and @brief.wish(id) is none {
          Wish { ..wish, place: Place { ..wish.place, next_to: none } }
        } else {
          wish
        }
      )
  }

  claim every room in old @house.rooms {
    if room.is_locked and (room.wish != id or @brief.wish(id) is not none) {
      is_kept(room, old @house, @house)
    }
  }

  claim every room in @house.rooms {
    if room.is_locked { old @house.rooms.has(room) }
  }

  var brief = @brief, house = copy @house
  brief.remove(id)
  if brief.wish(id) is none
      and house.rooms.find_where(room => room.wish == id and room.is_locked) is some(position) {
    house.toggle_lock(position)
  }

  @house = rebuild(house, brief)
  @brief = brief
}

// Sets one of the three choices of where the entry with this id goes.
pub fn Tale.ask(edit self, id: Int, choice: Choice) {
  spec is_locked = any room in old @house.rooms { room.wish == id and room.is_locked }
  claim @brief.wishes.size == old @brief.wishes.size
  claim every i, wish in old @brief.wishes {
    @brief.wishes[i]
      == if succeeds and wish.id == id {
        Wish { ..wish, place: wish.place.after(choice) }
      } else {
        wish
      }
  }

  // A locked room's choices can't be changed, but any other's can go back to "Any".
  claim if is_locked { fails }
  claim if choice.is_any() and not is_locked { succeeds and @house == old @house }

  // Nothing moves if the house already fits.
  claim @house == old @house
    or not is_as_asked(@brief.wishes, @brief.dials.height, old @house.rooms)

  locked = @house.rooms.filter(room => room.is_locked)
  if locked.any(room => room.wish == id) { fail Clash { reason: :locked, ids: [id] } }

  var brief = @brief
  for edit wish in brief.wishes {
    if wish.id == id { wish.place = wish.place.after(choice) }
  }

  if not choice.is_any() {
    check_places(brief)
    check_locks(brief, locked)
    if not fits(brief.wishes, brief.dials.height, @house.rooms) { return @regrow(brief) }
  }

  @brief = brief
}

// Says whether the entry with this id has a fireplace. The house doesn't regrow.
pub fn Tale.ask_for_fire(edit self, id: Int, fireplace: Fire?) {
  spec is_locked = any room in old @house.rooms { room.wish == id and room.is_locked }
  claim @brief.wishes.size == old @brief.wishes.size
  claim every i, wish in old @brief.wishes {
    @brief.wishes[i] == if succeeds and wish.id == id { Wish { ..wish, fireplace } } else { wish }
  }

  // No room or stair moves, and all that changes is this room's fireplace.
  claim @house.stairs == old @house.stairs and @house.shaft == old @house.shaft
  claim @house.rooms.size == old @house.rooms.size
  claim every i, room in old @house.rooms {
    @house.rooms[i]
      == if room.wish == id { Room { ..room, fireplace: @house.rooms[i].fireplace } } else { room }
  }

  // No stair is left in a fire that it wasn't in before.
  claim every stair in @house.stairs {
    if has_clear_ends(stair, old @house.rooms, old @house.shaft) {
      has_clear_ends(stair, @house.rooms, @house.shaft)
    }
  }

  // A locked room's choice can't be changed, but any other's can go back to "Any".
  claim if is_locked { fails }
  claim if fireplace is none and not is_locked { succeeds and @house == old @house }

  // Nothing changes if the room is already as she asks.
  claim @house == old @house or not is_heated_as_asked(@brief.wishes, old @house.rooms)

  if @house.rooms.any(room => room.wish == id and room.is_locked) {
    fail Clash { reason: :locked_hearth, ids: [id] }
  }

  var brief = @brief, house = copy @house
  for edit wish in brief.wishes {
    if wish.id == id { wish.fireplace = fireplace }
  }

  if fireplace is some(fire)
      and brief.wish(id) is not none
      and house.rooms.find_where(room => room.wish == id and not fire.fits(room))
        is some(position) {
    column = column_for(fire, house.rooms[position], house.plan())
    house.set_fireplace(position, column) catch _ { fail Clash { reason: :no_hearth, ids: [id] } }
  }

  check_fires(brief.wishes, house.rooms)
  @house = house
  @brief = brief
}

pub fn Tale.toggle_lock(edit self, position: Size) {
  require position < @house.rooms.size
  spec room = old @house.rooms[position]
  claim is_laid_out_alike(old @house, @house)
  claim is_relocked(
    room,
    @house.rooms[position],
    room.kind.use != :stairwell and not room.is_locked,
  )
  claim every i, other in old @house.rooms { i == position or @house.rooms[i] == other }

  @house.toggle_lock(position)
}

pub fn Tale.rename_house(edit self, title: Str) { @title = title }

pub fn Tale.rename_resident(edit self, resident: Resident, name: Str) {
  claim (@names.get(resident) else "") == name
  claim every other: Resident {
    other == resident or @names.get(other) == (old @names).get(other)
  }

  if name.is_empty() { _ = @names.swap_remove(resident) } else { @names[resident] = name }
}

pub fn Tale.rename_room(edit self, id: Int, name: Str) {
  claim @brief.wishes.size == old @brief.wishes.size
  claim every i, wish in old @brief.wishes {
    @brief.wishes[i] == if wish.id == id { Wish { ..wish, name } } else { wish }
  }

  for edit wish in @brief.wishes {
    if wish.id == id { wish.name = name }
  }
}

pub fn Tale.unlock_all(edit self) {
  claim is_laid_out_alike(old @house, @house)
  claim every i, room in old @house.rooms { is_relocked(room, @house.rooms[i], false) }

  @house.unlock_all()
}

// Finds a room of an earlier house. A listed room is found wherever it has gone, and any other only
// if it hasn't moved.
pub fn Tale.find_again(self, earlier: Room) -> Size? {
  @house.rooms.find_where(room => {
    has_stayed = room.floor == earlier.floor and room.left == earlier.left
    room.kind == earlier.kind
      and room.wish == earlier.wish
      and (has_stayed or room.wish is not none)
  })
}

pub fn Tale.resident_name(self, resident: Resident) -> Text {
  or_default(@names.get(resident) else "", resident.first_name)
}

pub fn Tale.room_name(self, room: Room) -> Text {
  name = @brief.wishes.first_where(wish => room.wish == wish.id)?.name else ""
  or_default(name, room.kind.title)
}

pub fn Tale.entry_name(self, wish: Wish) -> Text { or_default(wish.name, wish.kind.title) }

pub fn Tale.house_name(self) -> Text { or_default(@title, "A house with no name") }

fn or_default(typed: Str, default: Str) -> Text {
  var name = ""
  for c in typed.chars {
    name.push_char(if is_unwritable(c) { ' ' } else { c })
  }

  trimmed = unicode.trim(name)
  if trimmed.is_empty() { default } else { trimmed }
}

// These can be pasted into a field, but an SVG file that has one may not open.
fn is_unwritable(c: Char) -> Bool { c < ' ' or c is '\u{fffe}' | '\u{ffff}' }
