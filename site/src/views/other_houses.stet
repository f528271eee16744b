// The shelf, and the examples under it.
import ../desk { Shelved }
import ../examples { Example }
import ../state

pub view OtherHouses() {
  <div class="houses">
    <h2>"Your shelf"</h2>
    <ul class="entries shelf" aria-label="Your shelf" tabindex="-1">
      for house in state.shelved {
        <ShelfEntry house={house}/>
      }
    </ul>
    if state.shelved.is_empty() {
      <p class="aside">"When you open another house, yours is kept here."</p>
    }
    <h2>"Examples"</h2>
    <ul class="entries" aria-label="Examples">
      for example in Example.all {
        <li>
          <button
            class="plain"
            aria-label="Open {example.title}"
            on.click={state.open_example(example)}
          >
            <strong>{example.title}</strong>
            <small>{example.blurb}</small>
          </button>
        </li>
      }
    </ul>
  </div>
}

view ShelfEntry(house: Shelved) {
  name = house.tale.house_name()
  size = house.tale.house.rooms.size.with_noun("room", "rooms")

  <li>
    <button
      class="plain"
      aria-label="Open {name}, {size}, from the shelf"
      on.click={state.open_shelved(house.id)}
    >
      <strong>{name}</strong>
      <small>{size}</small>
    </button>
  </li>
}
