import random
import ../art/living

test "pieces are centered in the bays that they fit, and the rest are left out" {
  var rng = random.new(1)
  placed = arrange([living.sofa, living.desk, living.globe], [0, 1, 3], edit rng)
  expect placed.map(it => "{it.piece.name} at {it.x}").sorted()
    == ["a globe at 175", "a sofa at 50"]
}
