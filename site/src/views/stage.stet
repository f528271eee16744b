// The picture of the house, in which to zoom and to choose a room.
import extra/zoomable { Zoomable }
import ../describe { floor_name }
import ../rules/plan { Room }
import ../scene/bounds { frame_around }
import ../scene/figure { edge_x, floor_y, room_height, storey_height }
import ../scene/trail { trail_to }
import ../state/selection
import ../state/state
import ./illustration { Illustration }
import ./picking

pub view Stage() {
  <div class="stage">
    <Zoomable label="The house" fills={true} wheel_zooms={true} most={20.0}>
      <svg
        class="picture"
        viewBox={frame_around(state.tale.house.rooms).view_box()}
        role="group"
        aria-label="{state.tale.house_name()}, cut open"
      >
        <g aria-hidden="true"><Illustration tale={state.tale} hour={state.hour}/></g>
        for position, room in state.tale.house.rooms key position {
          <RoomButton room={room} position={position}/>
        }
        if selection.chosen is some(position) {
          <Trail points={trail_to(state.tale.house, position)}/>
        }
      </svg>
    </Zoomable>
  </div>
}

// It covers the room's floor too, where its name is written.
view RoomButton(room: Room, position: Size) {
  live is_chosen = selection.chosen == position
  live lock_note = if room.is_locked { ", locked" } else { "" }

  <g transform="translate({edge_x(room.left)} {-floor_y(room.floor) - room_height})">
    <rect
      class="room"
      class.locked={room.is_locked}
      width={edge_x(room.width)}
      height={storey_height}
      role="button"
      tabindex="0"
      aria-label="{state.tale.room_name(room)}, {floor_name(room.floor)}{@lock_note}"
      aria-pressed={@is_chosen}
      on.click={picking.pick(position)}
      on.keydown.enter={picking.pick(position)}
      on.keydown.space.prevent={picking.pick(position)}
    />
    if room.is_locked {
      <g class="padlock" transform="translate({edge_x(room.width) - 20} 20)">
        <circle r="15"/>
        <path d="M-4-1v-4a4 4 0 0 1 8 0v4"/>
        <path d="M-6-1H6v8H-6z" fill="currentColor"/>
      </g>
    }
  </g>
}

view Trail(points: Str) {
  <g class="trail">
    <polyline points={points} stroke="#33262b" stroke-width="11"/>
    <polyline points={points} stroke="#ffd94a" stroke-width="7.5"/>
  </g>
}
