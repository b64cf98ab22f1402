test "the papers give each witch her own name, and each animal its own kind" {
  for witch in cast.all_of(:witch) { expect name(witch).lower_ascii() == witch.name }
  for animal in cast.all_of(:animal) { expect full_name(animal).ends_with(" the {animal.name}") }
}

test "no two of the cast share a name" {
  expect Set.of(Character.all.map(name)).size == Character.all.size
}

test "a list is joined by commas, and then by an and" {
  lists: List<List<Text>> = [[], ["2"], ["2", "5"], ["1", "3", "4"]]
  expect lists.map(words => listed(words)) == ["", "2", "2 and 5", "1, 3 and 4"]
}
