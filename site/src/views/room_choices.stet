// The choices on a listed room's card: three for its place, and one for its fireplace.
import ../brief { Wish }
import ../choices/fires { Fire }
import ../choices/place { Storey, Wing }
import ../state/state

data Option { key value: Text, title: Text }

pub view RoomChoices(wish: Wish, is_locked: Bool) {
  // In the order of the list, which has the newest first.
  neighbors = state.labels
    .map((id, label) => Option { value: "{id}", title: label.text() })
    .filter(it => it.value != "{wish.id}")
    .reversed()

  <div class="choices" role="group" aria-label="What you ask for it">
    <Select
      caption="Floor"
      options={Storey.all.map(it => Option { value: it.name, title: it.title })}
      chosen={wish.place.storey?.name}
      is_locked={is_locked}
      on.choose={state.ask(wish.id, :storey(Storey.from_name(value)))}
    />
    <Select
      caption="Wing"
      options={Wing.all.map(it => Option { value: it.name, title: it.title })}
      chosen={wish.place.wing?.name}
      is_locked={is_locked}
      on.choose={state.ask(wish.id, :wing(Wing.from_name(value)))}
    />
    <Select
      class="neighbor"
      caption="Next to"
      options={neighbors}
      chosen={wish.place.next_to.map(id => "{id}")}
      is_locked={is_locked}
      on.choose={state.ask(wish.id, :next_to(value.to_int()))}
    />
    if wish.kind != :kitchen {
      <Select
        class="fireplace"
        caption="Fireplace"
        options={Fire.all.map(it => Option { value: it.name, title: it.title })}
        chosen={wish.fireplace?.name}
        is_locked={is_locked}
        on.choose={state.ask_for_fire(wish.id, Fire.from_name(value))}
      />
    }
  </div>
}

// It offers "Any" first. That has an empty value, which is no other option's name or id.
view Select(
  caption: Str,
  options: [Option],
  chosen: Text?,
  is_locked: Bool,
  on.choose: Text,
  ...label,
) {
  <label ...>
    {caption}
    <select disabled={is_locked} value={chosen else ""} on.change={on.choose(value)}>
      <option value="">"Any"</option>
      for option in options { <option value={option.value}>{option.title}</option> }
    </select>
  </label>
}
