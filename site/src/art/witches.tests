test "no two witches wear the same color, or the same hat, hairdo and trinket" {
  witches = cast.all_of(:witch)
  expect Set.of(witches.map(who => "{looks_of(who).cloth}")).size == witches.size
  expect Set.of(witches.map(style)).size == witches.size
}
