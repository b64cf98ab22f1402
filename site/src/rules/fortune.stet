// How a year goes for someone, with a partner or alone, and why they might have wanted a change.
import ./cast { Character, Pair }
import ./traits { Temper }

pub type Hearts = Int where 0 <= it <= 4

pub type Harmony = grates | rubs_along | suits

pub table harmony(one: Temper, other: Temper) -> Harmony {
  :fiery  | :gentle => :suits
  :gentle | :fiery  => :suits
  :merry  | :merry  => :suits
  :aloof  | :aloof  => :suits
  :fiery  | :fiery  => :grates
  :gentle | :gentle => :grates
  :merry  | :aloof  => :grates
  :aloof  | :merry  => :grates
  _       | _       => :rubs_along
}

claim every one: Temper {
  every other: Temper { harmony(one, other) == harmony(other, one) }
}

// Each temper suits one temper and grates on one.
claim every one: Temper {
  Temper.all.count(other => harmony(one, other) == :suits) == 1
    and Temper.all.count(other => harmony(one, other) == :grates) == 1
}

pub table harmony_hearts(harmony: Harmony) -> Hearts {
  :grates     => 0
  :rubs_along => 1
  :suits      => 2
}

pub table solitude_hearts(temper: Temper) -> Hearts {
  :aloof            => 2
  :fiery            => 1
  :gentle or :merry => 0
}

pub fn is_need_met(who: Character, partner: Character) -> Bool {
  claim result == (partner.gifts[0] == who.need or partner.gifts[1] == who.need)

  partner.gifts.has(who.need)
}

// These two are the Handbook's rules. They leave out the tables of hearts, so as to check them.
spec fn promised_together(who: Character, partner: Character) -> Int {
  tempers = harmony(who.temper, partner.temper)
  for_temper = if tempers == :suits { 2 } else if tempers == :rubs_along { 1 } else { 0 }
  for_temper + if partner.gifts.has(who.need) { 2 } else { 0 }
}

spec fn promised_alone(who: Character) -> Int {
  for_temper = if who.temper == :aloof { 2 } else if who.temper == :fiery { 1 } else { 0 }
  for_temper + if who.need is :messenger | :forager | :water | :room { 1 } else { 0 }
}

// A need that a partner meets is worth two hearts, and one that's scraped by alone is worth one.
// Temper supplies up to two more.
pub fn hearts(who: Character, partner: Character?) -> Hearts {
  claim result
    == if partner is some(other) { promised_together(who, other) } else { promised_alone(who) }

  // Nobody who's alone has all four hearts, though they may have more than a partner would bring.
  claim if partner is none { result < 4 }

  match partner {
    some(other) => {
      for_need = if is_need_met(who, other) { 2 } else { 0 }
      for_need + harmony_hearts(harmony(who.temper, other.temper))
    }
    none => {
      for_need = if who.need.can_be_had_alone { 1 } else { 0 }
      for_need + solitude_hearts(who.temper)
    }
  }
}

// A clerk who finds someone a good home never leaves them worse off than turning them away would.
pub proof fn a_good_home_is_no_worse_than_none(who: Character, partner: Character) {
  require partner.gifts.has(who.need) and harmony(who.temper, partner.temper) != :grates
  claim hearts(who, partner) >= hearts(who, none)
}

// Nobody is favored: two who are alike in need and temper fare alike, with a partner or alone.
pub proof fn only_need_and_temper_count(one: Character, other: Character, partner: Character?) {
  require one.need == other.need and one.temper == other.temper
  claim hearts(one, partner) == hearts(other, partner)
}

pub fn hearts_together(pair: Pair) -> Int {
  claim result
    == promised_together(pair.witch, pair.animal) + promised_together(pair.animal, pair.witch)

  hearts(pair.witch, pair.animal) + hearts(pair.animal, pair.witch)
}

pub fn hearts_apart(pair: Pair) -> Int {
  claim result == promised_alone(pair.witch) + promised_alone(pair.animal)

  hearts(pair.witch, none) + hearts(pair.animal, none)
}

pub type Motive = need | quarrel | kindred | whim

// Why `who` left `former` for `present`.
pub fn motive(who: Character, former: Character, present: Character) -> Motive {
  // Nobody gives a reason that isn't so.
  claim if result == :need { is_need_met(who, present) and not is_need_met(who, former) }
  claim if result == :quarrel {
    harmony(who.temper, former.temper) == :grates and harmony(who.temper, present.temper) != :grates
  }

  claim if result == :kindred {
    harmony(who.temper, former.temper) == :rubs_along
      and harmony(who.temper, present.temper) == :suits
  }

  // Whoever is better off for the swap can say why.
  claim if hearts(who, present) > hearts(who, former) { result != :whim }

  // It's a whim just when the swap gained them nothing, in need or in temper.
  spec gains_need = is_need_met(who, present) and not is_need_met(who, former)
  spec gains_peace = harmony_hearts(harmony(who.temper, present.temper))
    > harmony_hearts(harmony(who.temper, former.temper))

  claim (result == :whim) == not (gains_need or gains_peace)

  was = harmony(who.temper, former.temper)
  now = harmony(who.temper, present.temper)
  if is_need_met(who, present) and not is_need_met(who, former) { return :need }
  if was == :grates and now != :grates { return :quarrel }
  if now == :suits and was != :suits { return :kindred }
  :whim
}
