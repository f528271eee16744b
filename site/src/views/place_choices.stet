// The three choices on a listed room's card.
import ../brief { Wish }
import ../places/place { Storey, Wing }
import ../state

// "Any" has an empty value, which is no floor's or wing's name, and no id.
pub view PlaceChoices(wish: Wish, is_locked: Bool) {
  // In the order of the list, which has the newest first.
  others =
    state.labels.map((id, label) => (id, label.text())).filter(it => it.0 != wish.id).reversed()

  <div class="choices" role="group" aria-label="Where it goes">
    <label>
      "Floor"
      <select
        disabled={is_locked}
        value={wish.place.storey?.name else ""}
        on.change={state.ask(wish.id, :storey(Storey.from_name(value)))}
      >
        <option value="">"Any"</option>
        for storey in Storey.all { <option value={storey.name}>{storey.title}</option> }
      </select>
    </label>
    <label>
      "Wing"
      <select
        disabled={is_locked}
        value={wish.place.wing?.name else ""}
        on.change={state.ask(wish.id, :wing(Wing.from_name(value)))}
      >
        <option value="">"Any"</option>
        for wing in Wing.all { <option value={wing.name}>{wing.title}</option> }
      </select>
    </label>
    <label class="neighbor">
      "Next to"
      <select
        disabled={is_locked}
        value={wish.place.next_to.map(id => "{id}") else ""}
        on.change={state.ask(wish.id, :next_to(value.to_int()))}
      >
        <option value="">"Any"</option>
        for (id, name) in others key id {
          <option value="{id}">{name}</option>
        }
      </select>
    </label>
  </div>
}
