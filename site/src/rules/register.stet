// The book in which pairs are registered.
import ./cast { Character, Pair }

pub type Register { pub readonly pairs: List<Pair> }
  // No witch or animal is registered twice.
  claim every later in 0..@pairs.size {
    every earlier in 0..later {
      @pairs[earlier].witch != @pairs[later].witch
        and @pairs[earlier].animal != @pairs[later].animal
    }
  }

pub fn Register.new() -> Register { Register { pairs: [] } }

pub fn Register.has_room_for(self, pair: Pair) -> Bool {
  not @pairs.any(other => other.overlaps(pair))
}

// Does nothing if either half is in the book already.
pub fn Register.enter(edit self, pair: Pair) {
  spec is_free = every other in old @pairs {
    not other.has(pair.witch) and not other.has(pair.animal)
  }

  claim @pairs == if is_free { old @pairs + [pair] } else { old @pairs }

  if @has_room_for(pair) { @pairs.push(pair) }
}

pub fn Register.strike(edit self, pair: Pair) {
  claim @pairs == (old @pairs).filter(line => line != pair)

  if @pairs.find(pair) is some(line) { @pairs.remove(line) }
}

pub fn Register.partner_of(self, who: Character) -> Character? {
  claim (result is none) == (every pair in @pairs { not pair.has(who) })
  claim every pair in @pairs {
    (if pair.witch == who { result == pair.animal })
      and (if pair.animal == who { result == pair.witch })
  }

  pair = try @pairs.first_where(pair => pair.has(who))
  if pair.witch == who { pair.animal } else { pair.witch }
}

test "neither half can be entered again until their line is struck out" {
  first = Pair { witch: :agatha, animal: :toad }
  same_witch = Pair { witch: :agatha, animal: :cat }
  same_animal = Pair { witch: :bryony, animal: :toad }

  var register = Register()
  for pair in [first, first, same_witch, same_animal] { register.enter(pair) }
  expect register.pairs == [first]

  register.strike(first)
  for pair in [same_witch, same_animal] { register.enter(pair) }
  expect register.partner_of(:agatha) == :cat and register.partner_of(:toad) == :bryony
  expect register.partner_of(:hester) is none
}
