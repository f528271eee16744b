// Compares the houses that grow today with a record of those that grew before. If a digest changes,
// either the same changes no longer give the same house, or the tests draw them in a new way.
import codec
import random { Rng }
import sha256
import ./brief { Brief, Dial }
import ./builder/builder { any_dials, build, rebuild }
import ./choices/clashes { Clash }
import ./choices/fires { Fire }
import ./choices/place { Storey, Wing }
import ./choices/wording { labels_of, refusal, summary }
import ./examples { Example }
import ./helpers { lock_at_random }
import ./rules/kinds { Kind }
import ./scene/furnishing { furnish }
import ./tale { Tale }

fn digest(record: Str) -> Text { codec.hex(sha256.sha256(record)[..8]) }

fn make_any_change(edit tale: Tale, edit rng: Rng) {
  ids = tale.brief.wishes.map(wish => wish.id)
  at = rng.below(ids.size)
  (id, other) = (ids[at], ids[(at + rng.between(1, ids.size - 1)) % ids.size])
  is_any = rng.chance(0.15)
  match rng.below(24) {
    0..=1 => tale.turn(:height, rng.below(6))
    2..=3 => tale.turn(Dial.all[rng.below(6)], rng.below(6))
    4..=5 => tale.reshuffle(u32.wrap(rng.next()))
    6..=7 => tale.add_room(Kind.all[rng.below(Kind.all.size)])
    8 => tale.remove_room(id)
    9..=11 => tale.ask(id, :storey(if is_any { none } else { rng.choice(Storey.all) }))
    12..=13 => tale.ask(id, :wing(if is_any { none } else { rng.choice(Wing.all) }))
    14..=16 => tale.ask(id, :next_to(if is_any { none } else { other }))
    17..=19 => tale.ask_for_fire(id, if is_any { none } else { rng.choice(Fire.all) })
    20..=22 => for _ in 0..rng.between(1, 4) { tale.toggle_lock(rng.below(tale.house.rooms.size)) }
    else => tale.unlock_all()
  }
}

// The plan, all that's in each room, and what each row of the list says was asked.
fn written_out(tale: Tale) -> Text {
  (house, labels) = (tale.house, labels_of(tale))
  var text = "{house.shaft.column} {house.shaft.kitchen_floor} {house.shaft.dining_floor}\n"
  for stair in house.stairs { text.add("{stair.floor} {stair.column} {stair.is_spiral}\n") }
  for room in house.rooms {
    text.add("{room.kind.name} {room.floor} {room.left} {room.width} {room.decor.seed} ")
    text.add("{room.fireplace else 999} {room.wish else 999} {room.is_locked}\n")
    for it in furnish(room, house) { text.add("{it.piece.name} {it.x} {it.y} {it.is_flipped}\n") }
  }

  for wish in tale.brief.wishes {
    for line in summary(wish, labels) { text.add("{line.before}|{line.name}|{line.after}\n") }
  }

  text
}

// Each example is changed 200 times, in five visits.
test "random changes to the examples give the houses, furniture and refusals that were recorded" {
  (example, recorded) = each(
    (Example.manor, (29, "4cdd06be7eb745d3")),
    (Example.cottage, (57, "5eb9607787e874ef")),
    (Example.townhouse, (30, "7239cfcde536755b")),
    (Example.palace, (25, "179e2f46349cb184")),
    (Example.folly, (19, "888f2cc6c8a56a9b")),
  )
  var rng = random.new(Int(example)), record = "", refusals = 0
  for _ in 0..5 {
    var tale = example.tale()
    for _ in 0..40 {
      make_any_change(edit tale, edit rng) catch failure {
        refusals += 1
        record.add(match failure {
          Clash(clash) => refusal(clash, labels_of(tale))
          else => "It won’t fit."
        })
      }

      record.add(written_out(tale))
    }
  }

  expect (refusals, digest(record)) == recorded
}

// The digest is of what the builder grew before there were places.
test "dials and a list with no places grow the same houses as ever, around any locks" {
  var rng = random.new(0), plans = ""
  for _ in 0..150 {
    kinds = Kind.all.filter(_ => rng.chance(0.25))
    var house = build(Brief(u32.wrap(rng.next()), any_dials(edit rng), kinds))
    for _ in 0..3 {
      for room in house.rooms {
        plans.add("{room.kind.name} {room.floor} {room.left} {room.width} {room.decor.seed} ")
        plans.add("{room.fireplace else 999} {room.wish else 999} {room.aisles.size}\n")
      }

      plans.add("{house.shaft.column} {house.stairs.map(it => "{it.column}").join(" ")}\n")
      lock_at_random(edit house, edit rng, share: 0.15)
      house = rebuild(house, Brief(u32.wrap(rng.next()), any_dials(edit rng), kinds))
    }
  }

  expect digest(plans) == "34df833ee38f51de"
}
