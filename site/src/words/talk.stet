// What each of the cast says at the desk.
import ../rules/cast { Character }
import ../rules/traits { Temper }

pub table greeting(who: Character) -> Str {
  :agatha   => "Good morning, dear. I’ve brought you a bun. It isn’t a bribe, it’s only a bun."
  :bryony   => "Mind the puddle, that’s me. And if my pocket moves, pay it no attention."
  :cordelia => "I have been kept waiting. You may notice some hail on your way home."
  :dorcas   => "Quickly, please. I’ve left forty yards of linen turning blue."
  :elspeth  => "Hello, my duck! Don’t I know you? Didn’t you sing at mine, on a table?"
  :fenella  => "Sorry, I’ve been up all night with twins. Is this the right window?"
  :griselda => "I was told that there would be no small talk."
  :hester   => "There’s a misplaced comma on your sign. I have corrected it."
  :isolde   => "Oh, it’s you. I ground a dream for you on Thursday. Did you like the boats?"
  :juniper  => "You look peaky! Try this. No, not that one, that one’s for drains."
  :keziah   => "I rowed four miles for this, and the tide turns at three. Get stamping."
  :lavinia  => "So this is the daytime. I can’t say that I see the appeal."
  :toad     => "Good day to you. I have been practicing that since the door."
  :hedgehog => "Sorry about the cushion in the waiting room. It may come off later."
  :raven    => "Doom! Doom! No, I’m joking. You should see your face."
  :owl      => "I have read the regulations. I wonder whether you have."
  :rat      => "Morning, chief. Lovely inkwell. Is it fixed down at all?"
  :fox      => "Whatever you’ve heard about the hens, nothing was proved."
  :adder    => "I would shake hands, but you see how it is."
  :hare     => "Is it us? Is it our turn? I’ve been round the building nine times."
  :bat      => "Forgive me, I’m not used to seeing people this way up."
  :cat      => "I am here because I happened to be coming this way."
  :goose    => "I wish to speak to your superior. Not yet. I shall tell you when."
  :goat     => "There was a rope across the queue. There isn’t now."
}

pub fn about_home(who: Character) -> Text { "{wish(who)} {nature(who.temper)}" }

table wish(who: Character) -> Str {
  :agatha   => "Imps get at my flour every night. I do need a lookout."
  :bryony   => "No postman will cross my fen. I need a messenger!"
  :cordelia => "Everyone runs from a storm. I need company. Don’t write that down."
  :dorcas   => "Woad and madder don’t pick themselves. I need a forager."
  :elspeth  => "My guests leave by the window, unpaid. I need a lookout."
  :fenella  => "Babies come so suddenly, up in the hills. I need a messenger."
  :griselda => "I can’t leave the well, and I must eat. I need a forager."
  :hester   => "I finish a book and there’s nobody to tell. I need company."
  :isolde   => "I sleepwalk, usually toward the millrace. I need a lookout."
  :juniper  => "Half of my jars are empty. I need a forager!"
  :keziah   => "I live on a rock, and shouting won’t reach. I need a messenger."
  :lavinia  => "The nights are long and the stars don’t chat. I need company."
  :toad     => "I dry out, you see. I need water. It needn’t be clean."
  :hedgehog => "I need a dark corner, from November until about April."
  :raven    => "A shine like mine takes three baths a day. I need water."
  :owl      => "One cannot think in a glare. I need a dark corner."
  :rat      => "I was born in a drain in January. I need a warm hearth."
  :fox      => "Four walls make me bite things. I need room to roam."
  :adder    => "When I’m cold I simply stop. I need a warm hearth."
  :hare     => "I take a furlong just to slow down. I need room to roam!"
  :bat      => "I need a dark corner, with something to hang from."
  :cat      => "I need a warm hearth. I don’t see that as asking much."
  :goose    => "I need water. I will not be offered a bucket again."
  :goat     => "I’ve never met a fence that I respected. I need room to roam."
}

table nature(temper: Temper) -> Str {
  :fiery  => "And they say I have a temper. WHO says so?"
  :gentle => "But I’d hate to make a fuss."
  :merry  => "And I do love a party."
  :aloof  => "Apart from that, I like to be let be."
}
