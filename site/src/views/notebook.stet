// The tabs under the dials.
import widgets/tabs
import ../state/state
import ./other_houses { OtherHouses }
import ./picking
import ./room_list { RoomList }

table Section | title: Str {
  rooms       | "Rooms"
  residents   | "Residents"
  houses      | "Other houses"
}

pub view Notebook() {
  var section = Section.rooms

  <section class="notebook">
    <tabs.Tabs
      id="notebook"
      aria-label="Notebook"
      items={Section.all}
      selected={@section}
      on.select={@section = value}
    >
      view label(item) { {item.title} }
    </tabs.Tabs>
    <tabs.Panel id="notebook">
      match @section {
        :rooms => <RoomList/>
        :residents => <ResidentList/>
        :houses => <OtherHouses/>
      }
    </tabs.Panel>
  </section>
}

view ResidentList() {
  <ul class="entries residents">
    for presence in state.everyone {
      resident = presence.resident
      <li>
        <label>
          <input
            class="quiet"
            aria-label="Rename {resident.first_name}"
            placeholder={resident.first_name}
            maxlength="30"
            value={state.tale.names.get(resident) else ""}
            on.input={state.rename_resident(resident, value)}
            on.change={state.end_gesture()}
          />
          <small>{resident.role}</small>
        </label>
        <button class="link place" on.click={picking.pick(presence.room)}>
          {state.tale.room_name(state.tale.house.rooms[presence.room])}
        </button>
      </li>
    }
  </ul>
}
