import ../brief { Brief, Dials }
import ../builder/builder { build }
import ../rules/kinds { Kind }

test "each room that was asked for has the piece that shows its purpose" (
  seed: u32,
  dials: Dials,
  kinds: List<Kind>,
) {
  house = build(Brief(seed, dials, kinds))
  for room in house.rooms.filter(it => it.kind.use is :essential | :optional) {
    names = furniture_in(room, house).map(placed => placed.piece.name)
    expect names.has(furniture_for(room)[0].name)
  }
}
