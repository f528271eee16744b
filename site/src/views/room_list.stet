// The storyteller's list of the rooms that she needs.
import icons { Icon }
import text_search
import widgets/combobox
import ../brief { Wish, max_wishes }
import ../choices/wording { Line, summary }
import ../rules/kinds { Kind }
import ../spaces
import ../state/selection
import ../state/state
import ./keys
import ./picking

pub view RoomList() {
  live others = state.tale.house.rooms.size - state.tale.brief.wishes.size

  if state.tale.brief.is_full() {
    <p class="aside" role="status">
      "The list holds {max_wishes} rooms. Remove one to add another."
    </p>
  } else {
    <RoomPicker/>
  }
  <ul class="entries" aria-label="Rooms that the tale needs" tabindex="-1">
    for wish in state.tale.brief.wishes.reversed() {
      <Entry wish={wish} asked={summary(wish, state.labels)}/>
    }
  </ul>
  <p class="aside">
    "The builder added {@others.with_noun("more room", "more rooms")}, for the household and its stairs."
  </p>
}

view RoomPicker() {
  var query = ""
  live sought = spaces.as_meant(@query)
  live matches =
    Kind.all.filter(kind => kind.use == :optional and text_search.contains(kind.title, @sought))

  <combobox.Combobox
    aria-label="Add a room"
    placeholder="Add a room: ballroom, crypt, laboratory…"
    text={@query}
    options={@matches.sorted_by(kind => kind.name)}
    mode={:auto_highlight}
    no_options="Add the nearest thing, and then rename it."
    on.input={@query = value}
    on.keydown={
      if keys.is_undo(event) and not @query.is_empty() {
        event.prevent_default()
        event.stop_propagation()
        @query = ""
      }
    }
    on.pick={
      state.add_room(value)
      @query = ""
    }
  >
    view row(kind) { {kind.title} }
  </combobox.Combobox>
}

view Entry(wish: Wish, asked: [Line]) {
  position = state.tale.house.rooms.find_where(it => it.wish == wish.id) else return
  is_locked = state.tale.house.rooms[position].is_locked
  is_needed = wish.kind.use == :essential

  <li id="entry-{wish.id}" class.chosen={selection.chosen == position}>
    <input
      class="quiet"
      aria-label="Rename {wish.kind.title}"
      placeholder={wish.kind.title}
      maxlength="40"
      value={wish.name}
      on.input={state.rename_room(wish.id, value)}
      on.change={state.end_gesture()}
    />
    if not wish.name.is_empty() { <small>{wish.kind.title}</small> }
    if state.labels.get(wish.id)?.number is some(number) { <small>"no. {number}"</small> }
    <button
      class="ghost icon small"
      aria-label="Find {wish.kind.title}"
      data-tip="Show the way there"
      on.click={picking.pick(position, row: "entry-{wish.id}")}
    >
      <Icon name={icons.footprints}/>
    </button>
    <button
      class="ghost icon small"
      class.locked={is_locked}
      aria-label="Lock {wish.kind.title}"
      aria-pressed={is_locked}
      data-tip="Lock it in place"
      on.click={state.toggle_lock(position)}
    >
      <Icon name={if is_locked { icons.lock } else { icons.lock_open }}/>
    </button>
    <button
      class="ghost icon small"
      aria-label="Remove {wish.kind.title}"
      data-tip={if is_needed { "The dumbwaiter needs it" } else { "Remove it" }}
      // Unlike `disabled`, this lets the keyboard reach the tooltip.
      aria-disabled={is_needed}
      on.click={if not is_needed { state.remove_room(wish.id) }}
    >
      <Icon name={icons.x}/>
    </button>
    if not asked.is_empty() {
      <p class="asked">
        for i, line in asked key i { <AskedLine line={line}/> }
      </p>
    }
  </li>
}

// A neighbor's name gets the space that the other words leave. They're narrower than as many zeros.
view AskedLine(line: Line) {
  <span>
    {line.before}
    if not line.name.is_empty() {
      <bdi style.max-width="calc(100% - {line.before.size + line.after.size}ch)">{line.name}</bdi>
      {line.after}
    }
  </span>
}
