// Anyone in the cast, as a picture. Portraits are styled in styles/portraits.css.
import ../rules/cast { Character }
import ../rules/traits { Habit }
import ./beasts
import ./creatures
import ./face { Mood }
import ./witches

// `manner` is a borrowed habit for the portrait to act out, which styles/manners.css animates.
pub view Portrait(who: Character, mood: Mood = :calm, manner: Habit? = none) {
  <svg
    class="portrait"
    viewBox="0 0 200 240"
    aria-hidden="true"
    data-who={who.name}
    data-mood={mood.name}
    data-manner={manner?.name}
  >
    <Figure who={who} mood={mood}/>
    if manner is some(habit) { <Flourish manner={habit}/> }
  </svg>
}

// Just the face, in a small round frame.
pub view Cameo(who: Character) {
  <svg class="portrait cameo" viewBox="35 65 130 130" aria-hidden="true" data-who={who.name}>
    <Figure who={who} mood={:calm}/>
  </svg>
}

// Each drawing says whom it's of in `data-drawing`, so that a test can catch one that's misplaced.
view Figure(who: Character, mood: Mood) {
  <g class="figure">
    match who {
      :toad => <creatures.Toad mood={mood}/>
      :raven => <creatures.Raven mood={mood}/>
      :owl => <creatures.Owl mood={mood}/>
      :adder => <creatures.Adder mood={mood}/>
      :goose => <creatures.Goose mood={mood}/>
      :hedgehog => <beasts.Hedgehog mood={mood}/>
      :rat => <beasts.Rat mood={mood}/>
      :fox => <beasts.Fox mood={mood}/>
      :hare => <beasts.Hare mood={mood}/>
      :bat => <beasts.Bat mood={mood}/>
      :cat => <beasts.Cat mood={mood}/>
      :goat => <beasts.Goat mood={mood}/>
      else => <witches.Witch who={who} mood={mood}/>
    }
  </g>
}

// Some manners need a little more than the figure's own movement.
view Flourish(manner: Habit) {
  <g class="flourish">
    match manner {
      :hums => <path
        fill="#fffaf0"
        d="M 160 104 V 80 l 18 -5 v 24 a 5 4 0 1 1 -4 -4 V 83 l -10 3 v 19 a 5 4 0 1 1 -4 -4 Z"
      />
      :dozes => <path class="line" d="M 152 96 h 10 l -10 11 h 10 M 168 72 h 14 l -14 16 h 14"/>
      :taps => <path class="line" d="M 40 232 l -12 -4 M 44 222 l -10 -9 M 52 216 l -4 -11"/>
      :sighs => <path
        class="fine"
        fill="#fffaf0"
        d="M 122 166 l 16 -4 a 7 7 0 0 1 13 -3 a 8 8 0 1 1 1 15 a 8 8 0 0 1 -13 -3 Z"
      />
      :sneezes => for place in ["62 176", "140 170", "84 200", "122 198", "158 190"] {
        <path
          class="fine"
          fill="#ffd24d"
          d="M {place} m 0 -9 l 3 6 l 6 3 l -6 3 l -3 6 l -3 -6 l -6 -3 l 6 -3 Z"
        />
      }
      else => {}
    }
  </g>
}
