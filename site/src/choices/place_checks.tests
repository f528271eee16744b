import random { Rng }
import ../brief { Dials, Wish }
import ../rules/kinds { Kind }
import ./clashes { Reason }
import ./place { Place, Wing }

// A plain model of the places that rule 12 of README.md refuses. It tries each floor and each wing
// for each room.
fn are_linked(a: Wish, b: Wish) -> Bool { a.place.next_to == b.id or b.place.next_to == a.id }

fn group_of(wish: Wish, wishes: [Wish]) -> List<Wish> {
  var group: List<Wish> = [wish]
  for _ in wishes {
    group = wishes.filter(it => group.has(it) or group.any(other => are_linked(it, other)))
  }

  group
}

// Floor 99 stands for a turret.
fn may_be_on(wish: Wish, floor: Int, height: Int) -> Bool {
  if wish.kind is :crypt | :wine_cellar and floor != -1 { return false }
  if wish.kind is :kitchen | :dining_room and floor == 99 { return false }

  storey = wish.place.storey else return true
  floor == [-1, 0, 1, 2, 3, 4, 5, height, 99][Int(storey)]
}

fn spots_for(wish: Wish, brief: Brief) -> List<(Int, Wing)> {
  (group, height) = (group_of(wish, brief.wishes), Int(brief.dials.height))
  var spots = List<(Int, Wing)>()
  for floor in List.filled_by(height + 2, i => i - 1) + [99] {
    for wing in Wing.all {
      if group.all(it => may_be_on(it, floor, height) and (it.place.wing else wing) == wing)
          and (floor != 99 or group.size == 1) {
        spots.push((floor, wing))
      }
    }
  }

  spots
}

pub fn is_possible(brief: Brief) -> Bool {
  wishes = brief.wishes
  for wish in wishes {
    if spots_for(wish, brief).is_empty() { return false }
    if wishes.count(it => are_linked(it, wish)) > 2 { return false }
    if group_of(wish, wishes).all(a => wishes.count(b => are_linked(a, b)) == 2) { return false }
  }

  (cooking, eating) = (spots_for(wishes[0], brief), spots_for(wishes[1], brief))
  wishes.count(it => it.place.storey == Storey.turret) <= 4
    and not group_of(wishes[0], wishes).has(wishes[1])
    and cooking.any(a => eating.any(b => a.0 != b.0 and a.1 == b.1))
}

pub fn change_any_place(edit brief: Brief, edit rng: Rng) {
  size = brief.wishes.size
  (i, step) = (rng.below(size), rng.between(1, size - 1))
  other = brief.wishes[(i + step) % size].id
  edit place = brief.wishes[i].place
  match rng.below(9) {
    0..=1 => place.storey = rng.choice(Storey.all)
    2 => place.storey = :turret
    3 => place.wing = rng.choice(Wing.all)
    4..=6 => place.next_to = other
    7 => place = Place {}
    else => brief.dials.height = rng.below(6)
  }
}

test "places are refused just if the plain model finds them impossible" (seed: u32) {
  var rng = random.new(seed)
  kinds = [Kind.crypt, :wine_cellar, :study, :study, :parlor, :library, :armory, :pantry]
  var brief = Brief(1, Dials { height: rng.below(6) }, kinds.filter(_ => rng.chance(0.8)))
  for _ in 0..60 {
    var next = brief
    change_any_place(edit next, edit rng)
    if is_possible(next) {
      expect check_places(next) succeeds
      brief = next
    } else {
      expect check_places(next) fails _
    }
  }
}

// The kitchen is 0, the dining room 1, the crypt 2 and the studies 3 to 7, on three floors.
fn asking(places: [(Int, Place)]) -> Brief {
  var brief = Brief(1, Dials { height: 2 }, [:crypt, :study, :study, :study, :study, :study])
  for (id, place) in places { brief.wishes[id].place = place }

  brief
}

fn expect_clash(places: [(Int, Place)], reason: Reason, ids: [Int]) {
  check_places(asking(places)) catch found {
    expect found.reason == reason and found.ids.sorted() == ids
    return
  }

  panic("it wasn't refused")
}

fn on(storey: Storey) -> Place { Place { storey } }

fn beside(id: Int) -> Place { Place { next_to: id } }

test "a clash gives its reason, and the rooms concerned" {
  (left, right) = (Place { wing: :left }, Place { wing: :right })
  expect_clash([(3, on(:fourth)), (4, on(:third))], :missing_floor, [3])
  expect_clash([(2, on(:turret))], :out_of_cellar, [2])
  expect_clash([(2, beside(3)), (3, beside(4)), (4, on(:ground))], :out_of_cellar, [2, 3, 4])
  expect_clash([(0, on(:top)), (1, on(:third))], :shaft_on_one_floor, [0, 1])
  expect_clash([(0, beside(3)), (1, beside(3))], :shaft_on_one_floor, [0, 1, 3])
  expect_clash([(0, on(:cellar)), (1, beside(2))], :shaft_on_one_floor, [0, 1, 2])
  expect_clash([(0, left), (1, beside(3)), (3, right)], :shaft_across_wings, [0, 1, 3])
  expect_clash([(1, on(:turret))], :shaft_in_turret, [1])
  expect_clash([(3, on(:top)), (4, Place { storey: :second, next_to: 3 })], :split_floors, [3, 4])
  expect_clash([(3, left), (4, Place { ..right, next_to: 3 })], :split_wings, [3, 4])
  expect_clash([(3, beside(4)), (5, beside(3)), (6, beside(3))], :three_neighbors, [3, 4, 5, 6])
  expect_clash([(3, beside(4)), (4, beside(5)), (5, beside(3))], :ring, [3, 4, 5])
  expect_clash([(3, on(:turret)), (4, beside(3))], :turret_neighbor, [3, 4])
  expect_clash([3, 4, 5, 6, 7].map(id => (id, on(:turret))), :too_many_in_turrets, [3, 4, 5, 6, 7])
}

test "a locked room holds its row to its own floor and wing" {
  study = Room { kind: :study, floor: 2, left: 2, width: 3, wish: 3, is_locked: true }
  expect check_locks(asking([(4, Place { storey: :top, wing: :right, next_to: 3 })]), [
    study,
  ]) succeeds

  place = each(Place { storey: :ground, next_to: 3 }, Place { wing: :left, next_to: 3 })
  expect check_locks(asking([(4, place)]), [study]) fails Clash { reason: :locked, .. }
  expect check_locks(asking([(4, beside(3))]), [Room { ..study, floor: 3 }]) fails Clash {
    reason: :turret_neighbor,
    ..,
  }
}

test "a kitchen that a lock has left in a turret is no reason to refuse a place" {
  kitchen = Room { kind: :kitchen, floor: 4, left: 2, width: 5, wish: 0, is_locked: true }
  expect check_locks(asking([(0, Place { wing: :right }), (1, on(:top))]), [kitchen]) succeeds
}
