// What would have been kindest: the best register that's fewest changes from the clerk's own.
import ./cast { Character, Pair }
import ./day { Day }
import ./fortune { Hearts }
import ./outcome
import ./register { Register }
import ./sitting { Sitting }

pub data Difference { key who: Character, before: Hearts, after: Hearts }

// The lines are in ticket order, with those on paper first.
pub data Advice { struck: List<Pair>, added: List<Pair>, differences: List<Difference> }

// There's none if the register couldn't be bettered.
pub fn advice(sitting: Sitting) -> Advice? {
  spec own = sitting.register
  spec kindest = nearest_best(sitting.day, own)

  claim (result is none) == (hearts(sitting.day, kindest) == outcome.total_hearts(sitting))

  // Its changes lead to that register, and it tells of just those whose hearts would differ.
  claim if result is some(given) {
    given.differences == differences(sitting.day, own, kindest) and every pair: Pair {
      given.struck.has(pair) == (own.pairs.has(pair) and not kindest.pairs.has(pair))
        and given.added.has(pair) == (kindest.pairs.has(pair) and not own.pairs.has(pair))
    }
  }

  (day, present) = (sitting.day, sitting.register)
  best = nearest_best(day, present)
  if hearts(day, best) == hearts(day, present) { return none }

  Advice {
    struck: only_in(day, present, best),
    added: only_in(day, best, present),
    differences: differences(day, present, best),
  }
}

fn differences(day: Day, from: Register, to: Register) -> List<Difference> {
  claim every it in result {
    day.has(it.who)
      and it.before != it.after
      and it.before == fortune.hearts(it.who, from.partner_of(it.who))
      and it.after == fortune.hearts(it.who, to.partner_of(it.who))
  }

  claim every who, _ in day.applicants {
    share(from, who) == share(to, who) or any it in result { it.who == who }
  }

  day.applicants.keys()
    .sorted_by(who => day.place_of(who))
    .filter(who => share(from, who) != share(to, who))
    .map(who => Difference { who, before: share(from, who), after: share(to, who) })
}

spec fn is_possible(day: Day, register: Register) -> Bool {
  every pair in register.pairs { day.is_on_paper(pair) or day.is_secret(pair) }
}

// No register brings more hearts than the one that's advised, and none as good is fewer changes
// away.
pub proof fn nothing_is_kinder_or_nearer(day: Day, present: Register, rival: Register) {
  require is_possible(day, rival)

  spec best = nearest_best(day, present)

  claim hearts(day, rival) <= hearts(day, best)
  claim if hearts(day, rival) == hearts(day, best) {
    changes(day, present, best) <= changes(day, present, rival)
  }

  prove every it in registers_of(day.pairings()) {
    if agrees(it, rival, day.pairings()) {
      hearts(day, it) == hearts(day, rival)
        and changes(day, present, it) == changes(day, present, rival)
    }
  } by {
    the_order_of_lines_is_no_matter(day, present, it, rival)
  }
}

proof fn the_order_of_lines_is_no_matter(
  day: Day,
  present: Register,
  one: Register,
  other: Register,
) {
  require every line: Pair { one.pairs.has(line) == other.pairs.has(line) }
  claim hearts(day, one) == hearts(day, other)
  claim changes(day, present, one) == changes(day, present, other)

  prove every who: Character { one.partner_of(who) == other.partner_of(who) }
  proof filter_same(
    day.pairings(),
    pair => one.pairs.has(pair) and not present.pairs.has(pair),
    pair => other.pairs.has(pair) and not present.pairs.has(pair),
  )
}

// Several registers may bring the most hearts, and this has to list them all to find the nearest.
// Where only the figure is wanted, `outcome.most_hearts` is far quicker.
fn nearest_best(day: Day, present: Register) -> Register {
  claim is_possible(day, result)
  claim every it in registers_of(day.pairings()) {
    hearts(day, it) < hearts(day, result)
      or (hearts(day, it) == hearts(day, result)
        and changes(day, present, result) <= changes(day, present, it))
  }

  registers_of(day.pairings()).min_by(it => (-hearts(day, it), changes(day, present, it)))
    else panic("even the empty register is missing")
}

// Every register that can be made of these pairs. A day has fewer than a thousand.
fn registers_of(pairs: [Pair]) -> List<Register> {
  claim every it in result {
    every line in it.pairs { pairs.has(line) }
  }

  claim every wanted: Register {
    any it in result { agrees(it, wanted, pairs) }
  }

  last = pairs.last() else return [Register()]
  without = registers_of(pairs[..pairs.size - 1])
  without + without.filter(it => it.has_room_for(last)).map(it => with_line(it, last))
}

// Whether `register` has just those of the wanted lines that are among these pairs.
spec fn agrees(register: Register, wanted: Register, pairs: [Pair]) -> Bool {
  every line: Pair {
    register.pairs.has(line) == (wanted.pairs.has(line) and pairs.has(line))
  }
}

fn with_line(take register: Register, pair: Pair) -> Register {
  register.enter(pair)
  register
}

fn share(register: Register, who: Character) -> Hearts {
  fortune.hearts(who, register.partner_of(who))
}

fn hearts(day: Day, register: Register) -> Int {
  day.applicants.keys().sum(who => share(register, who))
}

fn only_in(day: Day, one: Register, other: Register) -> List<Pair> {
  claim result.all_distinct(pair => pair.witch)
  claim if is_possible(day, one) {
    every pair: Pair {
      result.has(pair) == (one.pairs.has(pair) and not other.pairs.has(pair))
    }
  }

  day.pairings().filter(pair => one.pairs.has(pair) and not other.pairs.has(pair))
}

fn changes(day: Day, from: Register, to: Register) -> Int {
  only_in(day, from, to).size + only_in(day, to, from).size
}
