// The twelve witches and twelve animals from whom each day's queue is drawn.
import ./traits { Habit, Need, Temper, Topic }

pub type Kind = witch | animal

// A witch's two gifts are what her home has, and an animal's are what it's good for.
pub table Character | kind: Kind | temper: Temper | need: Need | gifts: [Need; 2]
    | habits: [Habit; 3] {
  agatha   | :witch  | :gentle | :lookout   | [:hearth, :shade]      | [:hums, :mirrors, :toast]
  bryony   | :witch  | :merry  | :messenger | [:water, :room]        | [:hums, :bells, :pickles]
  cordelia | :witch  | :fiery  | :company   | [:room, :shade]        | [:arches, :spiders, :gin]
  dorcas   | :witch  | :fiery  | :forager   | [:water, :hearth]      | [:taps, :bills, :tea]
  elspeth  | :witch  | :merry  | :lookout   | [:room, :hearth]       | [:sneezes, :bills, :gin]
  fenella  | :witch  | :gentle | :messenger | [:room, :hearth]       | [:dozes, :thunder, :tea]
  griselda | :witch  | :aloof  | :forager   | [:water, :shade]       | [:sighs, :bells, :licorice]
  hester   | :witch  | :aloof  | :company   | [:hearth, :shade]      | [:arches, :ladders, :marmalade]
  isolde   | :witch  | :gentle | :lookout   | [:water, :shade]       | [:dozes, :mirrors, :marmalade]
  juniper  | :witch  | :merry  | :forager   | [:water, :hearth]      | [:sneezes, :ladders, :licorice]
  keziah   | :witch  | :fiery  | :messenger | [:water, :room]        | [:taps, :spiders, :pickles]
  lavinia  | :witch  | :aloof  | :company   | [:room, :shade]        | [:sighs, :thunder, :toast]
  toad     | :animal | :gentle | :water     | [:forager, :company]   | [:blinks, :herons, :moths]
  hedgehog | :animal | :gentle | :shade     | [:forager, :company]   | [:puffs, :cartwheels, :cream]
  raven    | :animal | :merry  | :water     | [:messenger, :forager] | [:bobs, :scarecrows, :eggs]
  owl      | :animal | :aloof  | :shade     | [:messenger, :lookout] | [:tilts, :noon, :mice]
  rat      | :animal | :merry  | :hearth    | [:messenger, :company] | [:twitches, :cartwheels, :paper]
  fox      | :animal | :fiery  | :room      | [:forager, :lookout]   | [:tilts, :hounds, :eggs]
  adder    | :animal | :aloof  | :hearth    | [:lookout, :company]   | [:sways, :herons, :mice]
  hare     | :animal | :merry  | :room      | [:messenger, :forager] | [:twitches, :hounds, :dandelions]
  bat      | :animal | :gentle | :shade     | [:messenger, :company] | [:sways, :noon, :moths]
  cat      | :animal | :aloof  | :hearth    | [:lookout, :company]   | [:blinks, :rain, :cream]
  goose    | :animal | :fiery  | :water     | [:messenger, :lookout] | [:puffs, :scarecrows, :dandelions]
  goat     | :animal | :fiery  | :room      | [:forager, :lookout]   | [:bobs, :rain, :paper]
}

pub type Witch = Character where it.kind == :witch
pub type Animal = Character where it.kind == :animal

pub data Pair { witch: Witch, animal: Animal }

pub fn all_of(kind: Kind) -> List<Character> { Character.all.filter(who => who.kind == kind) }

pub fn Character.habit(self, topic: Topic) -> Habit {
  claim @has(result) and result.topic == topic

  @habits[Int(topic)]
}

pub fn Character.has(self, habit: Habit) -> Bool {
  claim result == (@habits[Int(habit.topic)] == habit)

  @habits.has(habit)
}

// Puts a witch and an animal together, whichever comes first.
pub fn Character.paired_with(self, other: Character) -> Pair {
  require @kind != other.kind
  claim result.has(self) and result.has(other)

  if @kind == :witch {
    Pair { witch: self, animal: other }
  } else {
    Pair { witch: other, animal: self }
  }
}

pub fn Pair.has(self, who: Character) -> Bool {
  claim result == (who == if who.kind == :witch { @witch } else { @animal })

  @witch == who or @animal == who
}

// Two pairs that share a half can't both be registered.
pub fn Pair.overlaps(self, other: Pair) -> Bool { @witch == other.witch or @animal == other.animal }
