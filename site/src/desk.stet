// The house that's open, and the shelf on which the storyteller's other houses wait.
import ./examples { is_example }
import ./tale { Tale }

// A house gets a new id each time that it's shelved, and a higher `order` than the others there.
// Its tale is shared between the steps of Undo.
pub data Shelved { key id: Text, order: Int, tale: Frozen<Tale> }

// The shelf begins with the house that was shelved last.
pub data Desk { tale: Tale, shelf: List<Shelved> }

// How many of the houses, open or shelved, are just like this one.
spec fn copies(desk: Desk, tale: Tale) -> Int {
  desk.shelf.count(it => it.tale.value == tale) + (if desk.tale == tale { 1 } else { 0 })
}

// Opens a house that isn't from the shelf. `id` is for the one that was open.
pub fn Desk.open(edit self, tale: Tale, id: Str) {
  claim @tale == tale
  claim if is_example(old @tale) {
    @shelf == old @shelf
  } else {
    @shelf.size > 0 and @shelf[0].tale.value == old @tale and @shelf[1..] == old @shelf
  }

  if not is_example(@tale) {
    order = (@shelf.first()?.order else 0) + 1
    @shelf.insert(0, Shelved { id, order, tale: Frozen.of(@tale) })
  }

  @tale = tale
}

// Opens the house at this position on the shelf. `id` is for the one that was open.
pub fn Desk.take_down(edit self, position: Size, id: Str) {
  require position < @shelf.size
  claim @tale == old @shelf[position].tale.value

  // No house is lost or doubled, apart from an example that was left unchanged.
  claim every tale: Tale {
    copies(self, tale) == copies(old self, tale) or (tale == old @tale and is_example(old @tale))
  }

  house = @shelf.remove(position)
  prove every tale: Tale {
    copies(self, tale) == copies(old self, tale) - (if house.tale.value == tale { 1 } else { 0 })
  }

  @open(house.tale.value, id)
}

pub fn Desk.remove(edit self, id: Str) {
  claim @tale == old @tale and @shelf == (old @shelf).filter(house => house.id != id)

  @shelf.retain(house => house.id != id)
}
