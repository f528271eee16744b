// What the storyteller asks for: a list of rooms, and the settings of six dials.
import ./choices/fires { Fire }
import ./choices/place { Place }
import ./rules/kinds { Kind }
import ./rules/plan { Level }

pub const max_wishes = 24

pub table Dial | title: Str     | words: [Str; 6] {
  wealth       | "Wealth"       | ["Penniless", "Thrifty", "Modest", "Comfortable", "Rich", "Fabulous"]
  family       | "Family"       | ["A hermit", "A couple", "Four", "Six", "Eight", "Ten"]
  eccentricity | "Eccentricity" | ["Sensible", "Quaint", "Whimsical", "Peculiar", "Outlandish", "Unhinged"]
  height       | "Height"       | ["1 floor", "2 floors", "3 floors", "4 floors", "5 floors", "6 floors"]
  grandeur     | "Grandeur"     | ["Poky", "Plain", "Handsome", "Stately", "Splendid", "Palatial"]
  clutter      | "Clutter"      | ["Spotless", "Tidy", "Lived in", "Busy", "Crammed", "A hoard"]
}

pub data Dials {
  wealth: Level = 0,
  family: Level = 0,
  eccentricity: Level = 0,
  height: Level = 0,
  grandeur: Level = 0,
  clutter: Level = 0,
}

pub fn Dials.level(self, dial: Dial) -> Level {
  match dial {
    :wealth => @wealth
    :family => @family
    :eccentricity => @eccentricity
    :height => @height
    :grandeur => @grandeur
    :clutter => @clutter
  }
}

pub fn Dials.turn(edit self, dial: Dial, level: Level) {
  claim every other: Dial {
    @level(other) == if other == dial { level } else { old @level(other) }
  }

  match dial {
    :wealth => @wealth = level
    :family => @family = level
    :eccentricity => @eccentricity = level
    :height => @height = level
    :grandeur => @grandeur = level
    :clutter => @clutter = level
  }
}

// An entry in the storyteller's list. While its name is blank, the room goes by its kind's title.
pub data Wish {
  key id: Int,
  kind: Kind,
  name: Text = "",
  place: Place = Place {},
  fireplace: Fire? = none,  // None stands for "Any".
}

pub data Brief { seed: u32, dials: Dials, wishes: List<Wish> }

// The list always begins with a kitchen and a dining room, since the dumbwaiter needs both.
pub fn Brief.new(seed: u32, dials: Dials, rooms: [Kind]) -> Brief {
  var brief = Brief {
    seed,
    dials,
    wishes: [Wish { id: 0, kind: :kitchen }, Wish { id: 1, kind: :dining_room }],
  }

  for kind in rooms { brief.add(kind) }

  brief
}

pub fn Brief.is_full(self) -> Bool { @wishes.size >= max_wishes }

// Does nothing if the list is full, or if such a room can't be listed.
pub fn Brief.add(edit self, kind: Kind) {
  if @is_full() or kind.use != :optional { return }

  var id = 0
  while @wish(id) is not none { id += 1 }
  @wishes.push(Wish { id, kind })
}

// The kitchen and the dining room can't be removed. The id may be used again, so no "Next to" is
// left naming it.
pub fn Brief.remove(edit self, id: Int) {
  @wishes.retain(wish => wish.id != id or wish.kind.use == :essential)
  if @wish(id) is not none { return }

  for edit wish in @wishes {
    if wish.place.next_to == id { wish.place.next_to = none }
  }
}

pub fn Brief.wish(self, id: Int) -> Wish? { @wishes.first_where(wish => wish.id == id) }
