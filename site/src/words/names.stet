// What everyone is called.
import ../rules/cast { Character, Pair }

// Each has a first name, and then what follows it in their papers.
table names(who: Character) -> (Str, Str) {
  :agatha   => ("Agatha", "Pym, baker")
  :bryony   => ("Bryony", "Marsh, eel-charmer")
  :cordelia => ("Cordelia", "Vex, storm-raiser")
  :dorcas   => ("Dorcas", "Adeyemi, dyer")
  :elspeth  => ("Elspeth", "Crake, innkeeper")
  :fenella  => ("Fenella", "Oake, midwife")
  :griselda => ("Griselda", "Moot, well-keeper")
  :hester   => ("Hester", "Quill, bookseller")
  :isolde   => ("Isolde", "Wain, dream-miller")
  :juniper  => ("Juniper", "Okoro, apothecary")
  :keziah   => ("Keziah", "Salt, lightkeeper")
  :lavinia  => ("Lavinia", "Rao, astronomer")
  :toad     => ("Mudge", "the toad")
  :hedgehog => ("Nettle", "the hedgehog")
  :raven    => ("Omen", "the raven")
  :owl      => ("Parson", "the owl")
  :rat      => ("Quibble", "the rat")
  :fox      => ("Russet", "the fox")
  :adder    => ("Sibyl", "the adder")
  :hare     => ("Tansy", "the hare")
  :bat      => ("Umbrella", "the bat")
  :cat      => ("Vinegar", "the cat")
  :goose    => ("Winifred", "the goose")
  :goat     => ("Zebedee", "the goat")
}

pub fn name(who: Character) -> Text { names(who).0 }

pub fn full_name(who: Character) -> Text { "{names(who).0} {names(who).1}" }

pub fn pair_name(pair: Pair) -> Text { "{name(pair.witch)} & {name(pair.animal)}" }

pub fn gifts(who: Character) -> Text { "{who.gifts[0].label} and {who.gifts[1].label}" }

// Joins words as in "2, 5 and 6".
pub fn listed(words: [Text]) -> Text {
  if words.size < 2 { return words.join("") }
  "{words[..words.size - 1].join(", ")} and {words[words.size - 1]}"
}
