// Whether the rooms of a house are where the storyteller asked.
import ../brief { Wish }
import ../rules/plan { Level, Room }
import ./place { Place, Storey, Wing }

// Each entry that asks for a place has a room, and that room is in the place.
pub spec fn is_as_asked(wishes: [Wish], height: Int, rooms: [Room]) -> Bool {
  every wish in wishes {
    (wish.place == Place {} or (any room in rooms { room.wish == wish.id }))
      and (every room in rooms {
        if room.wish == wish.id { stands_in(room, wish.place, height, rooms) }
      })
  }
}

// The main stairs take up columns -2 to 1.
spec fn stands_in(room: Room, place: Place, height: Int, rooms: [Room]) -> Bool {
  (if place.storey is some(storey) { is_on(room.floor, storey, height) })
    and (if place.wing == Wing.left { room.left + room.width <= -2 })
    and (if place.wing == Wing.right { room.left >= 2 })
    and (if place.next_to is some(id) {
      any other in rooms { other.wish == id and share_a_wall(room, other) }
    })
}

spec fn is_on(floor: Int, storey: Storey, height: Int) -> Bool {
  match storey {
    :cellar => floor == -1
    :ground => floor == 0
    :second => floor == 1 and height >= 1
    :third => floor == 2 and height >= 2
    :fourth => floor == 3 and height >= 3
    :fifth => floor == 4 and height >= 4
    :sixth => floor == 5 and height >= 5
    :top => floor == height
    :turret => floor > height
  }
}

// A crypt or a wine cellar that was saved upstairs has to be free to go down, so it has no
// neighbors until it does.
spec fn share_a_wall(a: Room, b: Room) -> Bool {
  a.floor == b.floor
    and (a.left + a.width == b.left or b.left + b.width == a.left)
    and (if a.kind is :crypt | :wine_cellar or b.kind is :crypt | :wine_cellar { a.floor == -1 })
}

pub fn fits(wishes: [Wish], height: Level, rooms: [Room]) -> Bool {
  claim result == is_as_asked(wishes, height, rooms)

  wishes.all(
    wish => (not wish.place.is_asked() or rooms.any(room => room.wish == wish.id))
      and rooms.all(room => room.wish != wish.id or is_in(room, wish.place, height, rooms))
  )
}

fn is_in(room: Room, place: Place, height: Level, rooms: [Room]) -> Bool {
  claim result == stands_in(room, place, height, rooms)

  if place.storey is some(storey) and not storey.has(room.floor, height) { return false }
  if place.wing is some(wing) and not wing.has(room) { return false }

  id = place.next_to else return true
  rooms.any(other => other.wish == id and are_neighbors(room, other))
}

fn are_neighbors(a: Room, b: Room) -> Bool {
  a.is_beside(b) and (a.floor < 0 or not (a.kind.is_underground() or b.kind.is_underground()))
}
