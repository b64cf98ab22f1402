test "everyone's wish names the need that the rules give them" {
  for who in Character.all { expect about_home(who).contains("need {who.need.label}") }
}

table telltale(temper: Temper) -> Str {
  :fiery  => "I have a temper"
  :gentle => "hate to make a fuss"
  :merry  => "love a party"
  :aloof  => "like to be let be"
}

test "everyone speaks of home in their own temper" {
  for who in Character.all {
    expect Temper.all.filter(temper => about_home(who).contains(telltale(temper))) == [who.temper]
  }
}
