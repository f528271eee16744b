// The shelf as the browser keeps it. Each house has a key of its own, so that neither damage to one
// nor another tab's write can cost any other.
import json { Json }
import ./desk { Shelved }
import ./saved { Saved }

const prefix = "shelf/"
const unread_prefix = "shelf.unread/"

data Entry { order: Int, house: Saved }
Entry is Json { is_saved = true }

fn stored_ids() -> List<Text> {
  Storage.keys(:local).filter_map(key => key.strip_prefix(prefix).map(id => "{id}"))
}

fn load(id: Str) -> Shelved? {
  entry = try json.try_decode<Entry>(try Storage.get(:local, prefix + id))
  Shelved { id, order: entry.order, tale: Frozen.of(try entry.house.restore()) }
}

// What's stored under an id never changes, so the houses that are `known` aren't read again.
pub fn read(known: [Shelved]) -> List<Shelved> {
  by_id = Map.of(known, house => (house.id, house))
  stored_ids()
    .filter_map(id => if by_id.get(id) is some(house) { house } else { load(id) })
    .sorted_by(house => house.order)
    .reversed()
}

// Moves the text of each house that won't open to a key where nothing writes over it, and returns
// how many there were. One that the browser has no room to move stays where it is.
pub fn set_aside_damaged(sound: [Shelved]) -> Int {
  sound_ids = ids(sound)
  damaged = stored_ids().filter(id => not sound_ids.has(id) and load(id) is none)
  for id in damaged {
    text = Storage.get(:local, prefix + id) else continue
    if Storage.set(:local, unread_prefix + id, text) { _ = Storage.set(:local, prefix + id, none) }
  }

  damaged.size
}

// If the browser won't store them all, this stores none, and returns false.
pub fn put(houses: [Shelved]) -> Bool {
  for house in houses {
    entry = Entry { order: house.order, house: Saved.of(house.tale.value) }
    if not Storage.set(:local, prefix + house.id, json.encode(entry)) {
      erase(houses)
      return false
    }
  }

  true
}

pub fn erase(houses: [Shelved]) {
  for house in houses { _ = Storage.set(:local, prefix + house.id, none) }
}

pub fn ids(houses: [Shelved]) -> Set<Text> { Set.of(houses.map(house => house.id)) }

// The houses on one shelf that aren't on the other.
pub fn difference(one: [Shelved], other: [Shelved]) -> List<Shelved> {
  others = ids(other)
  one.filter(house => not others.has(house.id))
}
