// What a witch or an animal can be like: their habits, their needs and their tempers.

// Everyone has one habit of their own under each topic.
pub type Topic = manner | fear | appetite

// A label follows a name, as in "Mudge blinks slowly".
pub table Habit | topic: Topic | label: Str {
  // These are the animals' habits, which witches catch.
  blinks        | :manner      | "blinks slowly"
  tilts         | :manner      | "cocks the head"
  twitches      | :manner      | "twitches the nose"
  sways         | :manner      | "sways about"
  bobs          | :manner      | "bobs up and down"
  puffs         | :manner      | "puffs up"
  herons        | :fear        | "dreads herons"
  hounds        | :fear        | "dreads hounds"
  rain          | :fear        | "dreads rain"
  noon          | :fear        | "dreads noon"
  cartwheels    | :fear        | "dreads carts"
  scarecrows    | :fear        | "dreads scarecrows"
  moths         | :appetite    | "craves moths"
  cream         | :appetite    | "craves cream"
  mice          | :appetite    | "craves mice"
  dandelions    | :appetite    | "craves dandelions"
  eggs          | :appetite    | "craves raw eggs"
  paper         | :appetite    | "craves paper"
  // These are the witches' habits, which animals catch.
  hums          | :manner      | "hums hymns"
  taps          | :manner      | "taps a foot"
  sneezes       | :manner      | "sneezes sparks"
  sighs         | :manner      | "sighs heavily"
  arches        | :manner      | "arches a brow"
  dozes         | :manner      | "nods off"
  mirrors       | :fear        | "dreads mirrors"
  bells         | :fear        | "dreads bells"
  bills         | :fear        | "dreads bills"
  thunder       | :fear        | "dreads thunder"
  spiders       | :fear        | "dreads spiders"
  ladders       | :fear        | "dreads ladders"
  tea           | :appetite    | "craves stewed tea"
  licorice      | :appetite    | "craves licorice"
  pickles       | :appetite    | "craves pickles"
  gin           | :appetite    | "craves sloe gin"
  toast         | :appetite    | "craves burnt toast"
  marmalade     | :appetite    | "craves marmalade"
}

// Witches need the first four, and animals the rest. Someone who is left alone can still come by
// some of them, after a fashion: there is a post office, and there are ditches.
pub table Need | label: Str      | can_be_had_alone: Bool {
  messenger    | "a messenger"   | true
  forager      | "a forager"     | true
  lookout      | "a lookout"     | false
  company      | "company"       | false
  water        | "water"         | true
  room         | "room to roam"  | true
  hearth       | "a warm hearth" | false
  shade        | "a dark corner" | false
}

pub type Temper = fiery | gentle | merry | aloof
