// Describes the chosen room, and has the button that locks it and the choices that she has for it.
import icons { Icon }
import ../describe
import ../state/selection
import ../state/state
import ./room_choices { RoomChoices }

pub view RoomCard() {
  <section
    id="room-card"
    class="room-card"
    aria-label="The chosen room"
    aria-live="polite"
    tabindex="-1"
  >
    if selection.chosen is some(position) {
      <Description position={position}/>
    } else {
      <Hint/>
    }
  </section>
}

view Hint() {
  live locks = state.tale.house.rooms.count(room => room.is_locked)

  <header>
    if @locks == 0 {
      <p>
        "Pick a room in the picture to find the way there, or to lock it and rebuild around it."
      </p>
    } else {
      <p>"Rebuilding keeps {@locks.with_noun("locked room", "locked rooms")}."</p>
      <button class="small" on.click={state.unlock_all()}>"Unlock all"</button>
    }
  </header>
}

view Description(position: Size) {
  room = state.tale.house.rooms.get(position) else return
  label = if room.wish is some(id) { state.labels.get(id) } else { none }

  <header>
    <hgroup>
      <h2>{label?.text() else state.tale.room_name(room)}</h2>
      <small>{describe.floor_name(room.floor)}</small>
    </hgroup>
    if room.can_lock() {
      <button
        class="small"
        class.locked={room.is_locked}
        data-tip="A locked room stays as it is"
        data-tip-keys="L"
        on.click={selection.toggle_lock()}
      >
        <Icon name={if room.is_locked { icons.lock } else { icons.lock_open }}/>
        if room.is_locked { "Unlock" } else { "Lock" }
      </button>
    }
    <button class="ghost icon small" aria-label="Close" on.click={selection.choose(none)}>
      <Icon name={icons.x}/>
    </button>
  </header>
  if room.wish is some(id) and state.tale.brief.wish(id) is some(wish) {
    <RoomChoices key={id} wish={wish} is_locked={room.is_locked}/>
  }
  <p class="directions">{describe.directions(state.tale, position)}</p>
  <p class="company">{describe.company(state.tale, state.everyone, position)}</p>
  <p class="inventory">{describe.inventory(state.tale.house, room)}</p>
}
