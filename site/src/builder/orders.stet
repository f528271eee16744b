// Works out which rooms to build: those that the storyteller listed, and those that the household
// would expect besides.
import random
import ../brief { Brief, Dial, Dials }
import ../household { bedroom_for, household }
import ../rules/house { Fault }
import ../rules/kinds { Kind }
import ../rules/plan { Decor, Room, Width, plot_reach }

// A room that hasn't been given a place yet. Those with more `loft` go higher.
pub data Order { kind: Kind, wish: Int? = none, width: Width, loft: Int, decor: Decor }

// A dial brings each of these rooms once it reaches the level.
const extras: [(Dial, Int, Kind); 11] = [
  (:wealth, 1, :pantry),
  (:wealth, 2, :bathroom),
  (:wealth, 3, :laundry),
  (:wealth, 4, :wine_cellar),
  (:wealth, 5, :treasury),
  (:grandeur, 4, :gallery),
  (:grandeur, 5, :ballroom),
  (:eccentricity, 2, :observatory),
  (:eccentricity, 3, :museum),
  (:eccentricity, 4, :aquarium),
  (:eccentricity, 5, :crypt),
]

fn expected_count(kind: Kind, dials: Dials) -> Int {
  sleepers = household(dials).count(resident => bedroom_for(resident.station) == kind)
  sleepers.ceil_div(2)
    + extras.count(((dial, level, extra)) => extra == kind and dials.level(dial) >= level)
}

// Each order draws from its own stream of random numbers, so adding one room doesn't redecorate the
// others. `copy_number` tells rooms of one kind apart.
pub fn order_for(kind: Kind, copy_number: Int, brief: Brief) -> Order {
  Dials { wealth, grandeur, eccentricity, clutter, .. } = brief.dials
  var rng = random.stream(brief.seed, (copy_number + 1) * Kind.all.size + Int(kind))
  Order {
    kind,
    decor: Decor { seed: u32.wrap(rng.next()), wealth, grandeur, eccentricity, clutter },
    width: kind.width + (grandeur + rng.below(4)) / 5,
    loft: kind.loft * 100 + rng.below(100) * (2 + eccentricity * eccentricity / 4),
  }
}

// The orders for all but the locked rooms, lowest first.
pub fn orders_for(brief: Brief, locked: [Room]) -> List<Order> {
  var orders = List<Order>()
  for wish in brief.wishes {
    if locked.any(room => room.wish == wish.id) { continue }
    orders.push(Order { ..order_for(wish.kind, 100 + wish.id, brief), wish: wish.id })
  }

  for kind in Kind.all {
    present = brief.wishes.count(wish => wish.kind == kind)
      + locked.count(room => room.kind == kind and room.wish is none)
    for copy_number in present..expected_count(kind, brief.dials) {
      orders.push(order_for(kind, copy_number, brief))
    }
  }

  orders.sorted_by(order => order.loft)
}

pub fn Order.built_at(self, floor: Int, left: Int) -> Room {
  if left < -plot_reach or left + @width - 1 > plot_reach { fail Fault.off_the_plot }

  Room { kind: @kind, floor, left, width: @width, wish: @wish, decor: @decor }
}
