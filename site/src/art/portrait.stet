// Anyone in the cast, as a picture. Portraits are styled in styles/portraits.css.
import ../rules/cast { Character }
import ./beasts
import ./creatures
import ./face { Mood }
import ./witches

pub view Portrait(who: Character, mood: Mood = :calm) {
  <svg
    class="portrait"
    viewBox="0 0 200 240"
    aria-hidden="true"
    data-who={who.name}
    data-mood={mood.name}
  >
    <Figure who={who} mood={mood}/>
  </svg>
}

// Just the face, in a small round frame.
pub view Cameo(who: Character) {
  <svg class="portrait cameo" viewBox="35 65 130 130" aria-hidden="true" data-who={who.name}>
    <Figure who={who} mood={:calm}/>
  </svg>
}

view Figure(who: Character, mood: Mood) {
  <g class="figure">
    match who {
      :toad => <creatures.Toad mood={mood}/>
      :raven => <creatures.Raven mood={mood}/>
      :owl => <creatures.Owl mood={mood}/>
      :adder => <creatures.Adder mood={mood}/>
      :goose => <creatures.Goose mood={mood}/>
      :hedgehog => <beasts.Hedgehog mood={mood}/>
      :rat => <beasts.Rat mood={mood}/>
      :fox => <beasts.Fox mood={mood}/>
      :hare => <beasts.Hare mood={mood}/>
      :bat => <beasts.Bat mood={mood}/>
      :cat => <beasts.Cat mood={mood}/>
      :goat => <beasts.Goat mood={mood}/>
      else => <witches.Witch who={who} mood={mood}/>
    }
  </g>
}
