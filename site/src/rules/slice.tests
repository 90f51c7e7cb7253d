const ramp = Slice { area: 100, near: 20, far: 60 }

test "over a covered floor, each unit of drop removes the whole surface's worth" {
  expect ramp.water_left(0) == 4000
  expect ramp.water_left(10) == 3000
  expect ramp.water_left(20) == 2000
}

test "halfway down a slope, a quarter of its wedge is left" { expect ramp.water_left(40) == 500 }

test "nothing is left at or below the floor" {
  expect ramp.water_left(each(60, 61)) == 0
  expect Slice { area: 100, near: 20, far: 20 }.water_left(20) == 0
}
