// The room that the storyteller has chosen, whose card and trail the page shows.
import ../rules/plan { Room }
import ./state

// The room as it was when it was chosen. It stays chosen for as long as it can be found again.
var chosen_room: Room? = none

// Its position in the open house.
pub live chosen = if @chosen_room is some(room) { state.tale.find_again(room) } else { none }

pub fn choose(position: Size?) {
  @chosen_room = position.map(it => state.tale.house.rooms[it])
}

pub fn toggle_lock() { state.toggle_lock(@chosen else return) }
