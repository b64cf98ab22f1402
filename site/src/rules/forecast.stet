// The hearts that the clerk can expect, going only by the papers and by "How is home?".
import ./cast { Character }
import ./fortune
import ./outcome
import ./sitting { Sitting }

pub data Forecast { low: Int, high: Int }

pub fn for_one(sitting: Sitting, who: Character, partner: Character?) -> Forecast {
  spec hearts = fortune.hearts(who, partner)
  spec is_asked = sitting.asked.has((who, :home))

  // The year never falls outside the forecast.
  claim 0 <= result.low <= hearts <= result.high <= 4

  claim (result.low, result.high) == match partner {
    none => if is_asked { (hearts, hearts) } else { (0, 3) }
    some(_) if not is_asked => (0, 4)
    some(other) if sitting.asked.has((other, :home)) => (hearts, hearts)
    some(other) => if other.gifts.has(who.need) { (2, 4) } else { (0, 2) }
  }

  if not sitting.has_asked(who, :home) {
    return Forecast { low: 0, high: if partner is none { 3 } else { 4 } }
  }

  // A partner's gifts are in their papers, but their temper isn't.
  if partner is some(other) and not sitting.has_asked(other, :home) {
    low = if fortune.is_need_met(who, other) { 2 } else { 0 }
    return Forecast { low, high: low + 2 }
  }

  exact = fortune.hearts(who, partner)
  Forecast { low: exact, high: exact }
}

// What the register, as it stands, would bring `who`.
pub fn as_registered(sitting: Sitting, who: Character) -> Forecast {
  for_one(sitting, who, sitting.register.partner_of(who))
}

pub fn total(sitting: Sitting, people: [Character]) -> Forecast {
  spec hearts = people.sum(who => fortune.hearts(who, sitting.register.partner_of(who)))

  claim result.low <= hearts <= result.high
  claim if every who in people {
    sitting.asked.has((who, :home))
      and (if sitting.register.partner_of(who) is some(other) { sitting.asked.has((other, :home)) })
  } {
    result.low == result.high
  }

  Forecast {
    low: people.sum(who => as_registered(sitting, who).low),
    high: people.sum(who => as_registered(sitting, who).high),
  }
}

pub fn for_the_day(sitting: Sitting) -> Forecast {
  // The letters' hearts are within the forecast, and equal it once everyone has been asked.
  claim result.low <= outcome.total_hearts(sitting) <= result.high
  claim if every who, _ in sitting.day.applicants { sitting.asked.has((who, :home)) } {
    result.low == result.high
  }

  total(sitting, sitting.day.applicants.keys())
}
