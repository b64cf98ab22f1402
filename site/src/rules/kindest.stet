// What would have been kindest: the best register that's fewest changes from the clerk's own.
import ./cast { Character, Pair }
import ./day { Day }
import ./fortune { Hearts }
import ./register { Register }
import ./sitting { Sitting }

pub data Difference { key who: Character, before: Hearts, after: Hearts }

// The lines are in ticket order, with those on paper first.
pub data Advice { struck: List<Pair>, added: List<Pair>, differences: List<Difference> }

// There's none if the register couldn't be bettered.
pub fn advice(sitting: Sitting) -> Advice? {
  (day, present) = (sitting.day, sitting.register)
  best = nearest_best(day, present)
  if hearts(day, best) == hearts(day, present) { return none }

  everyone = day.queue().flat_map(pair => [pair.witch, pair.animal])
  fortunes =
    everyone.map(who => Difference { who, before: share(present, who), after: share(best, who) })
  Advice {
    struck: only_in(day, present, best),
    added: only_in(day, best, present),
    differences: fortunes.filter(it => it.before != it.after),
  }
}

fn nearest_best(day: Day, present: Register) -> Register {
  registers_of(pairings(day)).min_by(it => (-hearts(day, it), changes(day, present, it)))
    else panic("even the empty register is missing")
}

fn pairings(day: Day) -> List<Pair> { day.queue() + day.secrets() }

// Every register that can be made of these pairs. A day has fewer than a thousand.
fn registers_of(pairs: [Pair]) -> List<Register> {
  var registers: List<Register> = [Register()]
  for pair in pairs {
    registers.append(registers.filter(it => it.has_room_for(pair)).map(it => with_line(it, pair)))
  }

  registers
}

fn with_line(take register: Register, pair: Pair) -> Register {
  register.enter(pair)
  register
}

fn share(register: Register, who: Character) -> Hearts {
  fortune.hearts(who, register.partner_of(who))
}

fn hearts(day: Day, register: Register) -> Int {
  day.applicants.keys().sum(who => share(register, who))
}

fn only_in(day: Day, one: Register, other: Register) -> List<Pair> {
  pairings(day).filter(pair => one.pairs.has(pair) and not other.pairs.has(pair))
}

fn changes(day: Day, from: Register, to: Register) -> Int {
  only_in(day, from, to).size + only_in(day, to, from).size
}
