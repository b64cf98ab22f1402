// How a borrowed habit comes out in an interview.
import ../rules/applicant { Applicant }
import ../rules/traits { Habit, Topic }

// A manner is something that the clerk sees. The rest are the applicant's own words.
pub fn account(applicant: Applicant, topic: Topic) -> Text {
  habit = applicant.shows(topic) else return nothing(topic)
  if applicant.is_fading(habit) { "{sign(habit)} {fading(topic)}" } else { sign(habit) }
}

table nothing(topic: Topic) -> Str {
  :manner   => "You watch for a full minute, and see nothing borrowed. It grows awkward."
  :fear     => "Only the one in my papers. I find that it keeps me busy enough."
  :appetite => "Just my usual. It’s all there in the papers."
}

// A former partner's habit is wearing off.
table fading(topic: Topic) -> Str {
  :manner   => "The habit seems to be fading."
  :fear     => "It’s fading, mind you."
  :appetite => "The taste is fading, though."
}

table sign(habit: Habit) -> Str {
  :blinks     => "Both eyes close, stay closed for a good while, and slowly open again."
  :tilts      => "A floorboard creaks, and the whole head tips sideways to listen."
  :twitches   => "The nose is never still. It has already found your sandwich."
  :sways      => "There is a slow swaying from side to side, with no music."
  :bobs       => "Up, down. Up, down. You catch yourself nodding along."
  :puffs      => "You reach for your pen, and the applicant swells to twice the size."
  :herons     => "Herons. The way that they just stand there. Is that an umbrella stand, or…?"
  :hounds     => "Hounds. I heard a horn on Tuesday, and was three fields away before I knew it."
  :rain       => "Rain. One drop touched me last week and I had to wash all over."
  :noon       => "Noon. So bright, and so many people about. I get under something until it’s over."
  :cartwheels => "Carts. It took me forty minutes to cross your street."
  :scarecrows => "Scarecrows. I know that it’s only a turnip. But what does it want?"
  :moths      => "Is anyone having that moth? On the lampshade? No, no, I’ll wait."
  :cream      => "Cream. From a saucer, for preference. It tastes better off the floor."
  :mice       => "I’d never eat a mouse. I only think about it, most evenings."
  :dandelions => "Dandelions. I’m afraid that your front lawn is shorter than it was."
  :eggs       => "Eggs, raw. They’re so much nicer when they’re somebody else’s."
  :paper      => "Paper. I did have a second copy of the form, but it was a long queue."
  :hums       => "A small noise turns out to be a hymn. All six verses, with the descant."
  :taps       => "Tap, tap, tap, on your counter, like someone who has a shop to open."
  :sneezes    => "A sneeze, and a shower of gold sparks. You pat out your blotter."
  :sighs      => "There comes a sigh so heavy that it turns a page of the register."
  :arches     => "One eyebrow goes up. You hadn’t known that there was an eyebrow."
  :dozes      => "The head sinks, there’s a tiny snore, and the head jerks up again."
  :mirrors    => "Mirrors. There’s someone in there who knows all of my business."
  :bells      => "Bells. Please don’t touch the one on your desk. Please."
  :bills      => "Bills. I’ve never owed a penny, yet I hide when I see a brown envelope."
  :thunder    => "Thunder. I count the seconds from inside the laundry basket."
  :spiders    => "Spiders. Yes, I know. Where I come from they’re a snack."
  :ladders    => "Ladders. Not under them, not up them, and not in the same parish."
  :tea        => "Tea, stewed until the spoon stands up. I can’t even hold a spoon."
  :licorice   => "Licorice. Look at my tongue. It used not to be that color."
  :pickles    => "Pickles. I got my head stuck in the jar, and I’d do it again."
  :gin        => "A thimble of sloe gin at sundown. Purely for the digestion."
  :toast      => "Toast, burnt black. I’ve no idea why. I don’t even like it."
  :marmalade  => "Marmalade, thick cut. Forgive me if I’ve stuck to your counter."
}
