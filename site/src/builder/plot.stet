// The building plot, while a house is going up on it.
import random { Rng }
import ../brief { Brief }
import ../rules/kinds { Kind }
import ../rules/plan { Room, Width }
import ./orders { Order, order_for }

pub data Plot { brief: Brief, rng: Rng, rooms: List<Room> }

pub fn Plot.new(brief: Brief, rooms: [Room]) -> Plot {
  Plot { brief, rng: random.new(brief.seed), rooms }
}

// The number of floors above ground that the main stairs reach. Any room above them is in a turret.
pub fn Plot.storeys(self) -> Int { @brief.dials.height + 1 }

// How many columns a room may jut out over the one below.
pub fn Plot.overhang(self) -> Int {
  if @brief.dials.eccentricity >= 3 { 1 } else { 0 }
}

// The rooms of a floor, from left to right.
pub fn Plot.rooms_on(self, floor: Int) -> List<Room> {
  @rooms.filter(room => room.floor == floor).sorted_by(room => room.left)
}

// Orders a room that nobody asked for, to close a gap or to hold up the floor above.
pub fn Plot.filler(edit self, floor: Int, width: Width) -> Order {
  var choices: List<Kind> = if width < 3 {
    [:nook]
  } else if floor < 0 {
    [:coal_hole, :box_room]
  } else {
    [:box_room, :spare_room, :sewing_room, :passage]
  }

  @rng.shuffle(edit choices)
  rarest = choices.sorted_by(kind => @rooms.count(room => room.kind == kind))[0]
  Order { ..order_for(rarest, @rng.below(1000), @brief), width }
}
