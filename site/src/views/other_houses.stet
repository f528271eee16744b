// The shelf, and the examples under it.
import icons { Icon }
import widgets/dialog
import ../desk { Shelved }
import ../examples { Example }
import ../state/state

action ask_to_remove(id: Text, name: Text) {
  skip if running

  is_meant = await dialog.confirm(
    "Remove “{name}” from the shelf?",
    detail: "Undo can bring it back only until you leave the page or make a change in another tab.",
    accept: "Remove",
    decline: "Keep it",
    is_destructive: true,
  )
  if is_meant { state.remove_shelved(id) }
}

pub view OtherHouses() {
  <div class="houses">
    <h2>"Your shelf"</h2>
    <ul class="entries shelf" aria-label="Your shelf" tabindex="-1">
      for house in state.shelved {
        <ShelfEntry house={house}/>
      }
    </ul>
    if state.shelved.is_empty() {
      <p class="aside">"When you open another house, yours is kept here."</p>
    }
    <h2>"Examples"</h2>
    <ul class="entries" aria-label="Examples">
      for example in Example.all {
        <li>
          <button
            class="plain"
            aria-label="Open {example.title}"
            on.click={state.open_example(example)}
          >
            <strong>{example.title}</strong>
            <small>{example.blurb}</small>
          </button>
        </li>
      }
    </ul>
  </div>
}

view ShelfEntry(house: Shelved) {
  name = house.tale.house_name()
  size = house.tale.house.rooms.size.with_noun("room", "rooms")

  <li>
    <button
      class="plain"
      aria-label="Open {name}, {size}, from the shelf"
      on.click={state.open_shelved(house.id)}
    >
      <strong>{name}</strong>
      <small>{size}</small>
    </button>
    <button
      class="ghost icon small"
      aria-label="Remove {name} from the shelf"
      data-tip="Remove it"
      on.click={ask_to_remove(house.id, name)}
    >
      <Icon name={icons.trash_2}/>
    </button>
  </li>
}
