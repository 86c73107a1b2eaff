import ./samples

test "each total is split along each axis, from the bottom up" {
  grid = Grid.of(samples.survey(["A,mills,ash,1,1", "B,farms,ash,1,1", "C,farms,elm,1,1"]))
  described = grid.sums.map(sum => {
    "{grid.label(sum.total)} = {sum.parts.map(part => grid.label(part)).join(" + ")}"
  })

  expect described == [
    "mills/north = mills/ash",
    "mills/state = mills/north",
    "farms/south = farms/elm",
    "farms/north = farms/ash",
    "farms/state = farms/north + farms/south",
    "goods/elm = farms/elm",
    "goods/south = farms/south",
    "goods/south = goods/elm",
    "goods/ash = farms/ash + mills/ash",
    "goods/north = farms/north + mills/north",
    "goods/north = goods/ash",
    "goods/state = farms/state + mills/state",
    "goods/state = goods/north + goods/south",
    "all/elm = goods/elm",
    "all/south = goods/south",
    "all/south = all/elm",
    "all/ash = goods/ash",
    "all/north = goods/north",
    "all/north = all/ash",
    "all/state = goods/state",
    "all/state = all/north + all/south",
  ]
}
