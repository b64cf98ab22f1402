test "everyone's wish names the need that the rules give them" {
  for who in Character.all { expect about_home(who).contains("need {who.need.label}") }
}
