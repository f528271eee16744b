import ../examples { Example }
import ../rules/kinds { Kind }

// The manor is drawn at the top of views/room_card.tests.
fn fits_manor(kind: Kind, place: Place) -> Bool {
  tale = Example.manor.tale()
  wishes = tale.brief.wishes.map(it => if it.kind == kind { Wish { ..it, place } } else { it })
  fits(wishes, tale.brief.dials.height, tale.house.rooms)
}

test "a room fits just the floor and the wing that it's in" {
  (kind, storey, wing) = each(
    (Kind.kitchen, Storey.cellar, Wing.left),
    (Kind.library, Storey.ground, Wing.left),
    (Kind.music_room, Storey.second, Wing.right),
    (Kind.observatory, Storey.turret, Wing.left),
  )
  expect Storey.all.filter(it => fits_manor(kind, Place { storey: it })) == [storey]
  expect Wing.all.filter(it => fits_manor(kind, Place { wing: it })) == [wing]
}

test "a room is next to those that share a wall with it, and not to one across the stairs" {
  wishes = Example.manor.tale().brief.wishes
  neighbors = wishes.filter(it => fits_manor(:dining_room, Place { next_to: it.id }))
  expect neighbors.map(it => it.kind) == [:parlor]
  expect not fits_manor(:dining_room, Place { next_to: 99 })
}
