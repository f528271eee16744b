// The page never shows the last of these, since a No is always given before it's checked.
test "a clash says whether a fireplace is missing, unwanted or the kitchen's" {
  cold = Room { kind: :study, floor: 0, left: 2, width: 3, wish: 2 }
  (wish, warm) = (Wish { id: 2, kind: :study, fireplace: :yes }, Room { ..cold, fireplace: 3 })
  expect check_fires([Wish { ..wish, kind: :kitchen }], [warm]) fails Clash {
    reason: :kitchen_range,
    ..,
  }

  expect check_fires([wish], [cold]) fails Clash { reason: :no_hearth, .. }
  expect check_fires([Wish { ..wish, fireplace: :no }], [warm]) fails Clash {
    reason: :unwanted_fire,
    ..,
  }
}
