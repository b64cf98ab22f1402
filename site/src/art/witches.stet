// The witches, who are put together from a few hats, hairdos and trinkets.
import ../rules/cast { Character }
import ./face { Eyes, Mirrored, Mood, Mouth }

type Hat = tall | crooked | floppy
type Hair = long | curly | braids | bob
type Trinket = buckle | feather | flower | moon

data Looks {
  skin: Literal,
  hair: Literal,
  cloth: Literal,
  trim: Literal,
  hat: Hat,
  hairdo: Hair,
  trinket: Trinket,
  is_old: Bool = false,
  has_glasses: Bool = false,
}

table colors(who: Character) -> (Literal, Literal, Literal, Literal) {
  :agatha   => ("#f3cfb3", "#e9e4dc", "#a8603f", "#f4dfae")
  :bryony   => ("#efc39d", "#c8552b", "#55793f", "#e8c45a")
  :cordelia => ("#e8d3c8", "#2f2740", "#5d3a82", "#d9485f")
  :dorcas   => ("#8d5a3c", "#33262b", "#2f5c9c", "#f0a93e")
  :elspeth  => ("#f6c8b0", "#e6b150", "#a83248", "#8fc08a")
  :fenella  => ("#c68a5e", "#c9c4c9", "#5f8d8a", "#f2d3dc")
  :griselda => ("#bcc99a", "#8b9088", "#43504b", "#a9b85e")
  :hester   => ("#ecc9a2", "#4a3630", "#6d5847", "#c9563c")
  :isolde   => ("#f7dfd0", "#f0dfa8", "#8580bd", "#f6f0d8")
  :juniper  => ("#70452f", "#2c2028", "#d68a2c", "#3f9a8c")
  :keziah   => ("#d9a57c", "#f1ede6", "#2b4764", "#e2543f")
  else      => ("#b47a50", "#262238", "#38377a", "#f0cf6a")
}

table style(who: Character) -> (Hat, Hair, Trinket) {
  :agatha   => (:floppy, :curly, :flower)
  :bryony   => (:crooked, :braids, :feather)
  :cordelia => (:tall, :long, :feather)
  :dorcas   => (:floppy, :bob, :buckle)
  :elspeth  => (:crooked, :curly, :buckle)
  :fenella  => (:tall, :braids, :flower)
  :griselda => (:crooked, :long, :buckle)
  :hester   => (:tall, :bob, :buckle)
  :isolde   => (:floppy, :long, :moon)
  :juniper  => (:tall, :curly, :flower)
  :keziah   => (:floppy, :braids, :feather)
  else      => (:crooked, :bob, :moon)
}

fn looks_of(who: Character) -> Looks {
  (skin, hair, cloth, trim) = colors(who)
  (hat, hairdo, trinket) = style(who)

  Looks {
    skin,
    hair,
    cloth,
    trim,
    hat,
    hairdo,
    trinket,
    is_old: who is :agatha | :fenella | :griselda | :keziah,
    has_glasses: who is :agatha | :hester | :lavinia,
  }
}

pub view Witch(who: Character, mood: Mood) {
  live looks = looks_of(who)

  <path fill={@looks.cloth} d="M 34 246 C 36 204 58 186 88 180 H 112 C 142 186 164 204 166 246 Z"/>
  <path fill={@looks.skin} d="M 89 166 V 184 Q 100 198 111 184 V 166 Z"/>
  <Mirrored><path fill={@looks.trim} d="M 88 179 L 70 187 L 82 210 L 100 196 Z"/></Mirrored>
  <circle fill="#e9c46a" cx="100" cy="199" r="5.5"/>
  <path class="line" d="M 100 205 V 244 M 60 222 V 244 M 140 222 V 244"/>
  <g class="head" data-drawing={who.name}>
    <g fill={@looks.hair}><Hairdo hairdo={@looks.hairdo}/></g>
    <WitchFace looks={@looks} mood={mood}/>
    <WitchHat looks={@looks}/>
  </g>
}

view WitchFace(looks: Looks, mood: Mood) {
  <path fill={looks.skin} d="M 66 104 V 138 C 66 186 134 186 134 138 V 104 Z"/>
  <Mirrored>
    <path fill={looks.hair} d="M 98 102 C 90 114 74 112 66 132 L 62 102 Z"/>
    <ellipse class="blush" cx="78" cy="151" rx="7" ry="4.5"/>
    if looks.is_old {
      <path class="line fine" d="M 89 153 q -5 4 -4 10 M 75 141 l -4 3"/>
    }
  </Mirrored>
  <Eyes mood={mood} y={134} spread={14} size={6}/>
  if looks.has_glasses {
    <Mirrored>
      <path class="line gold" d="M 100 133 h -3 a 11 11 0 1 0 0 1 M 75 132 l -9 -3"/>
    </Mirrored>
  }
  <Mouth mood={mood} y={160}/>
  if looks.is_old {
    <path class="nose" fill={looks.skin} d="M 99 136 C 104 142 114 150 108 153 Q 101 155 96 150"/>
  } else {
    <path class="nose" fill={looks.skin} d="M 100 140 C 106 147 106 151 97 151"/>
  }
}

view Hairdo(hairdo: Hair) {
  <Mirrored>
    match hairdo {
      :long => <path d="M 70 100 C 46 120 60 160 44 204 Q 56 202 60 214 Q 80 204 80 160 Z"/>
      :bob => <path d="M 70 100 C 50 112 48 150 52 170 Q 70 178 88 168 Z"/>
      :curly => <path d="M 66 100 a 14 14 0 0 0 -16 22 a 14 14 0 0 0 0 26 a 13 13 0 0 0 14 20 a 11 11 0 0 0 20 -2 Z"/>
      :braids => {
        <path d="M 60 200 l -7 20 q 7 4 14 0 Z"/>
        for y in [194, 179, 164, 149] { <ellipse cx="61" cy={y} rx="8" ry="10"/> }
        <path d="M 70 100 C 52 110 52 136 60 146 L 76 150 Z"/>
      }
    }
  </Mirrored>
}

table crown(hat: Hat) -> Str {
  :tall    => "M 64 98 Q 88 56 102 6 Q 114 56 136 98 Z"
  :crooked => "M 64 98 Q 80 60 88 32 L 116 10 L 146 30 L 118 30 Q 122 66 136 98 Z"
  :floppy  => "M 64 98 Q 72 72 74 52 Q 58 48 40 66 C 44 22 96 10 114 44 Q 126 68 136 98 Z"
}

view WitchHat(looks: Looks) {
  <g fill={looks.cloth}>
    <path d="M 18 106 C 40 84 160 84 182 106 C 160 116 130 108 100 108 S 40 116 18 106 Z"/>
    <path d={crown(looks.hat)}/>
  </g>
  <path fill={looks.trim} d="M 64 98 L 70 83 Q 100 88 130 83 L 136 98 Q 100 104 64 98 Z"/>
  <g transform="translate(118 91)">
    match looks.trinket {
      :buckle => <path
        fill="#e9c46a"
        fill-rule="evenodd"
        d="M -28 -8 h 20 v 19 h -20 Z m 6 6 v 7 h 8 v -7 Z"
      />
      :feather => <path fill="#f7f0dd" d="M 0 4 C 0 -20 20 -38 40 -42 C 38 -18 22 0 0 4 L 26 -26"/>
      :moon => <path fill="#f6e7a8" d="M -12 -42 a 13 13 0 1 0 8 20 a 12 12 0 0 1 -8 -20 Z"/>
      :flower => {
        for turn in [0, 72, 144, 216, 288] {
          <circle fill="#fdf3ee" cy="-8" r="6" transform="rotate({turn})"/>
        }
        <circle fill="#e9a23b" r="4.5"/>
      }
    }
  </g>
}
