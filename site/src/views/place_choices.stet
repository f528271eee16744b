// The choices on a listed room's card: three for its place, and one for its fireplace.
import ../brief { Wish }
import ../choices/fires { Fire }
import ../choices/place { Storey, Wing }
import ../state/state

// "Any" has an empty value, which is no other option's name or id.
pub view PlaceChoices(wish: Wish, is_locked: Bool) {
  // In the order of the list, which has the newest first.
  others =
    state.labels.map((id, label) => (id, label.text())).filter(it => it.0 != wish.id).reversed()

  <div class="choices" role="group" aria-label="What you ask for it">
    <label>
      "Floor"
      <select
        disabled={is_locked}
        value={wish.place.storey?.name else ""}
        on.change={state.ask(wish.id, :storey(Storey.from_name(value)))}
      >
        <option value="">"Any"</option>
        for storey in Storey.all { <option value={storey.name}>{storey.title}</option> }
      </select>
    </label>
    <label>
      "Wing"
      <select
        disabled={is_locked}
        value={wish.place.wing?.name else ""}
        on.change={state.ask(wish.id, :wing(Wing.from_name(value)))}
      >
        <option value="">"Any"</option>
        for wing in Wing.all { <option value={wing.name}>{wing.title}</option> }
      </select>
    </label>
    <label class="neighbor">
      "Next to"
      <select
        disabled={is_locked}
        value={wish.place.next_to.map(id => "{id}") else ""}
        on.change={state.ask(wish.id, :next_to(value.to_int()))}
      >
        <option value="">"Any"</option>
        for (id, name) in others key id {
          <option value="{id}">{name}</option>
        }
      </select>
    </label>
    if wish.kind != :kitchen {
      <label class="fireplace">
        "Fireplace"
        <select
          disabled={is_locked}
          value={wish.fireplace?.name else ""}
          on.change={state.ask_for_fire(wish.id, Fire.from_name(value))}
        >
          <option value="">"Any"</option>
          for fire in Fire.all { <option value={fire.name}>{fire.title}</option> }
        </select>
      </label>
    }
  </div>
}
