// The regions that the last of these acts reaches.
fn reached_by_last(acts: [Act]) -> Text {
  var cheese = Cheese {}, reached = List<Region>()
  for act in acts {
    reached = Region.all.filter(region => cheese.felt_in(region, act) != :stillness)
    cheese.undergo(act)
  }

  reached.map(region => region.name).join(" ")
}

test "each act reaches its own part of a fresh cheese" {
  expect reached_by_last([:ignore]) == ""
  expect reached_by_last([:chill]) == "crown point rind"
  expect reached_by_last([:warm]) == "crown point"
  expect reached_by_last([:turn]) == "crown foot point rind"
  expect reached_by_last([:wash]) == "crown foot rind"
  expect reached_by_last([:knock]) == "crown foot heart"
  expect reached_by_last([:slice(:rind)]) == "rind"
  expect reached_by_last([:slice(:heart)]) == "crown foot heart"
  expect reached_by_last([:sniff(:foot)]) == "foot"
  expect reached_by_last([:sniff(:heart)]) == ""
}

test "cold and warmth sink in on a second night running" {
  expect reached_by_last([:chill, :chill]) == "crown foot point rind heart"
  expect reached_by_last([:warm, :warm]) == "crown point rind heart"
  expect reached_by_last([:chill, :ignore, :chill]) == "crown point rind"
}

test "turning the cheese changes which face is exposed" {
  expect reached_by_last([:turn, :warm]) == "foot point"
  expect reached_by_last([:turn, :chill]) == "foot point rind"
  expect reached_by_last([:turn, :turn, :warm]) == "crown point"
}
