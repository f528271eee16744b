// Why a choice of place or of fireplace is refused. wording.stet has the message for each reason.
import ../brief { Wish }

pub type Reason =
  // For a place.
  | missing_floor
  | out_of_cellar
  | shaft_on_one_floor
  | shaft_across_wings
  | shaft_in_turret
  | split_floors
  | split_wings
  | three_neighbors
  | ring
  | turret_neighbor
  | too_many_in_turrets
  | locked
  | no_space
  // For a fireplace.
  | kitchen_range
  | locked_hearth
  | no_hearth
  | unwanted_fire

// `ids` are those of the entries concerned.
pub data Clash { reason: Reason, ids: List<Int> }

pub fn clash(reason: Reason, wishes: [Wish]) -> Clash {
  Clash { reason, ids: wishes.map(wish => wish.id) }
}
