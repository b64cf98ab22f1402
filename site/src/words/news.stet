// Each writer's own news of the year: whether they got what they need, and how they bore being
// alone.
import ../rules/cast { Character }

pub fn with_need_met(who: Character, partner: Str) -> Text {
  match who {
    :agatha => "{partner} sits up by the flour bin, and I haven’t lost an ounce to the imps. My loaves won a ribbon."
    :bryony => "{partner} brings the post across the fen. It turns out that I have a sister, and she’s been writing for years!"
    :cordelia =>
      "When I raise a gale, everyone runs but {partner}. I have been seen to make a rainbow."
    :dorcas => "{partner} came home with a lichen that gives a purple nobody has ever seen. The bishop wants ten yards."
    :elspeth =>
      "{partner} waits under the back window, and every guest has paid. We’re having the roof done!"
    :fenella => "{partner} brings me word at the first twinge. Thirty-one babies, and I was early for them all."
    :griselda =>
      "{partner} brings mushrooms. I have had dinner every day. I had forgotten about dinner."
    :hester =>
      "I read aloud in the evenings now. {partner} guessed the murderer, and I was oddly proud."
    :isolde => "{partner} turns me round when I walk in my sleep. I have woken up dry all year."
    :juniper => "{partner} has filled every jar on the boat, and I’ve finally cured the hiccups!"
    :keziah =>
      "{partner} takes my warnings ashore. We haven’t lost a boat since, and I get a newspaper."
    :lavinia => "{partner} sits up with me until dawn. I found a comet, and there was someone to say “look” to."
    :toad => "There is mud here up to my eyes. I have not been dry once."
    :hedgehog => "I was given a dark corner, and slept in it for five whole months."
    :raven => "Three baths a day! You could shave in me."
    :owl => "It is properly dark here, and I have had several important thoughts."
    :rat => "I’ve a spot by the fire, chief. I can feel my whole tail."
    :fox => "I run until there’s no more hill. I’ve hardly bitten anyone."
    :adder => "The hearthstone stays warm all night. I have shed twice, from contentment."
    :hare => "There’s so much room! I still haven’t found the edge!"
    :bat => "I have a pitch-black beam of my very own."
    :cat => "The hearth is adequate. I have not left it since June."
    :goose => "There is real water here, and I am in charge of it."
    :goat => "Not a fence for miles. I have nothing to be against."
  }
}

pub fn with_need_unmet(who: Character, partner: Str) -> Text {
  match who {
    :agatha => "{partner} is no lookout, bless them, and the imps have had eleven sacks. I bake very small buns now."
    :bryony =>
      "{partner} won’t carry letters, so I heard about my sister’s wedding at the christening."
    :cordelia => "{partner} is never in of an evening. I don’t care. The flooding is a coincidence."
    :dorcas => "{partner} can’t tell woad from cabbage. The whole town is wearing beige."
    :elspeth => "{partner} watched a whole brass band leave by the window, and never made a sound."
    :fenella => "{partner} takes no messages, so I mostly arrive in time to admire the baby."
    :griselda => "{partner} does not forage. I live on what people drop down the well."
    :hester => "{partner} leaves the room when I open a book. I’ve taken to telling the coat stand."
    :isolde => "{partner} never notices me go. I’ve been round the mill wheel four times."
    :juniper =>
      "{partner} never brings home so much as a leaf. I’m selling colored water, and apologizing."
    :keziah => "{partner} won’t take word ashore. I’ve been out of tea since the equinox."
    :lavinia => "{partner} is useful, but doesn’t sit with me. I saw a comet, and told the logbook."
    :toad => "There is no water here. I sit in the soap dish and remember."
    :hedgehog => "There’s no dark corner, so I’ve been awake since last January."
    :raven => "Nowhere to bathe. I was taken for a jackdaw."
    :owl => "The glare here is such that I have not finished a thought all year."
    :rat => "No fire to speak of, chief. I’m living in a mitten."
    :fox => "There’s no room to run, so I have eaten the stair carpet."
    :adder => "There’s no warm hearth. I spent the winter as a draft excluder."
    :hare => "There’s no room! I keep arriving at walls!"
    :bat => "There’s nowhere dark, so I sleep in a boot, the wrong way up."
    :cat => "There is no hearth worth the name. I have made my feelings known, on the rug."
    :goose => "I have been offered a bucket."
    :goat => "No room to roam. I stand on the table, and look at the hills."
  }
}

pub table on_their_own(who: Character) -> Str {
  :agatha   => "With no lookout, the imps have moved into the flour bin. I suppose that I work for them now."
  :bryony   => "With no messenger I wade to the post office on Fridays. It’s only up to the neck."
  :cordelia => "I have had no company. It has rained on this heath for three hundred days."
  :dorcas   => "I do my own foraging, before dawn. It gets done, and I want no sympathy."
  :elspeth  => "With no lookout, nobody has paid since Easter. One of them took the window."
  :fenella  => "I have no messenger, so the farms hang out a red sheet. It works, except in fog."
  :griselda => "I forage for myself, as far as the rope reaches. There is watercress."
  :hester   => "I’ve had no company, and have read four hundred books with nobody to tell."
  :isolde   => "With no lookout I wake up in all sorts of places. I’m writing this from a weir."
  :juniper  => "I moor up and forage for myself. It’s slow, but half of the jars are full."
  :keziah   => "I send my messages by bottle. About one in three is answered."
  :lavinia  => "I’ve had no company but Saturn, and it set in October."
  :toad     => "I have found a ditch. It is not my ditch, but it is wet."
  :hedgehog => "I never found a safe dark corner. The last one turned out to be a bonfire."
  :raven    => "I bathe in the horse trough now, whenever the horse is out."
  :owl      => "Every dark corner in the county is taken. I lodge on a signpost."
  :rat      => "No hearth, chief. It’s back to the drain for me."
  :fox      => "I have the run of the county, though the county objects."
  :adder    => "I had no hearth, and so I missed September to May."
  :hare     => "I’ve all the room in the world, though nobody calls me in for supper."
  :bat      => "I have no dark corner. I tried the belfry, but they ring it."
  :cat      => "I have no hearth. I have had to be pleasant on doorsteps."
  :goose    => "I have seized the village pond. It’s small, but it is water."
  :goat     => "I roam the common. It’s thin grazing, but there’s plenty of it."
}

// The fiery half miss a quarrel, the gentle miss someone to look after, the merry miss an audience,
// and the aloof miss nothing.
pub table solitude(who: Character) -> Str {
  :agatha   => "I still set out two suppers, which is silly of me."
  :bryony   => "I sing all the way there, but the eels never join in the chorus."
  :cordelia => "I thunder at the empty chair, which at least has the sense not to answer back."
  :dorcas   => "There’s nobody to quarrel with, which is restful and dull by turns."
  :elspeth  => "I threw myself a birthday party, and had to be both ends of the conga."
  :fenella  => "I come home at dawn and tiptoe upstairs, forgetting that there’s nobody to wake."
  :griselda => "Nobody has said good morning to me since the thaw, and I am thriving on it."
  :hester   => "Still, I have not once been interrupted, and that is a luxury."
  :isolde   => "I keep the softest dreams aside, in case anyone should come who needs one."
  :juniper  => "I’ve brewed a giggling syrup, and it’s no fun at all with nobody to pass the spoon to."
  :keziah   => "I bawl at the gulls instead, which passes the time, though they’re poor at arguing."
  :lavinia  => "Yet nobody joggles the telescope, and I find that distance suits me."
  :toad     => "I keep to one side of it, so as to leave a place for someone."
  :hedgehog => "I say sorry when I bump into things, just to have someone to be kind to."
  :raven    => "I cry “Doom!” at my own reflection, but it’s heard that joke before."
  :owl      => "One is at least spared conversation, for which one is deeply grateful."
  :rat      => "I think of something funny, and turn round, and there’s nobody there."
  :fox      => "Nobody tells me off, which I like, but I’ve only my own tail to snap at."
  :adder    => "I was left entirely undisturbed, and can recommend it."
  :hare     => "I keep starting games of tag, and I’m always It!"
  :bat      => "I whisper good night every morning, and worry that the echo sounds lonely."
  :cat      => "The quiet, I must say, has been magnificent."
  :goose    => "I get my own way in everything, but it isn’t the same without a fight."
  :goat     => "I lose my temper with a gatepost now, which does, though it never butts back."
}
