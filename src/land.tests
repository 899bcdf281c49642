fn Land.soil_names(self, treated: PlotId, sown: PlotId) -> Text {
  @patches(sown)
    .filter(patch => patch.sources.has(treated))
    .map(patch => Text(patch.soil))
    .sorted()
    .join(" ")
}

test "a joined plot holds each part's ground, with that part's soil" {
  var land = Land()
  clay = land.add([], ["clay"])
  sand = land.add([], ["sand"])
  joined = land.add([clay, sand], [])
  expect land.soil_names(clay, joined) == "clay"
  expect land.soil_names(sand, joined) == "sand"
  expect land.soil_names(joined, joined) == "clay sand"
  expect land.soil_names(joined, clay) == ""
}

test "the parts of a split share their past, but not their future" {
  var land = Land()
  whole = land.add([], ["loam"])
  east = land.add([whole], ["sand"])
  west = land.add([whole], [])
  expect land.soil_names(whole, east) == "loam sand"
  expect land.soil_names(whole, west) == "loam"
  expect land.soil_names(east, west) == ""
}

test "ground is followed through many splits and joins" {
  var land = Land()
  first = land.add([], ["clay"])
  var latest = first
  for _ in 0..100 {
    east = land.add([latest], [])
    west = land.add([latest], [])
    latest = land.add([east, west], [])
  }

  expect land.soil_names(first, latest) == "clay"
}
