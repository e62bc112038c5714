fn head_for(edit hunt: Hunt, depth: Int, time: Int) {
  for _ in 0..time by tick { hunt.step(Controls { x: 20_000, depth }) }
}

test "bobbing at the surface is still one breath" {
  var hunt = Hunt(:dawn)
  for _ in 0..5 {
    head_for(edit hunt, -1_000, 2_000)
    head_for(edit hunt, 5_000, 2_000)
  }

  expect hunt.breaths == 1
}

test "skimming just below the surface isn't a breath" {
  var hunt = Hunt(:dawn)
  head_for(edit hunt, 300, 5_000)
  expect hunt.breaths == 0
}

test "running out of air, being called up and steering up are one breath each" {
  var hunt = Hunt(:squall)
  head_for(edit hunt, 18_000, 15_000)
  expect hunt.breaths == 1

  hunt.dive_again()
  hunt.come_up()
  hunt.dive_again()
  head_for(edit hunt, 18_000, 3_000)
  expect hunt.breaths == 2

  hunt.dive_again()
  head_for(edit hunt, -500, 3_000)
  expect hunt.breaths == 3
}
