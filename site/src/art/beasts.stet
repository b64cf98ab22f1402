// The animals that have fur.
import ./face { Eyes, Mirrored, Mood, Mouth }

// The sitting body that most of them share.
view Haunches(coat: Literal, chest: Literal) {
  <path fill={coat} d="M 54 236 C 46 200 66 160 100 156 C 134 160 154 200 146 236 Z"/>
  <path class="patch" fill={chest} d="M 80 168 Q 78 206 100 224 Q 122 206 120 168 Z"/>
  <Mirrored><path fill={coat} d="M 76 206 L 78 226 C 68 230 70 238 76 238 H 96 V 216"/></Mirrored>
}

view Whiskers(y: Int) {
  <Mirrored><path class="line fine" d="M 82 {y} l -36 -6 m 36 11 l -35 5"/></Mirrored>
}

pub view Cat(mood: Mood) {
  <path
    fill="#554e66"
    d="M 140 236 C 190 236 186 196 174 178 C 166 166 154 174 161 185 C 172 204 168 220 140 222 Z"
  />
  <Haunches coat="#554e66" chest="#f2ece2"/>
  <g class="head" data-drawing="cat">
    <Mirrored>
      <path fill="#554e66" d="M 58 122 Q 52 94 58 74 Q 80 82 92 100 Z"/>
      <path class="patch" fill="#e3a3ac" d="M 63 108 L 63 85 L 80 99 Z"/>
    </Mirrored>
    <ellipse fill="#554e66" cx="100" cy="134" rx="48" ry="39"/>
    <path
      class="patch"
      fill="#f2ece2"
      d="M 100 128 C 92 144 78 146 80 160 Q 100 180 120 160 C 122 146 108 144 100 128 Z"
    />
    <Eyes mood={mood} y={129} spread={21} size={10} color="#c9dd6a"/>
    <Mouth mood={mood} y={157} reach={7}/>
    <g class="nose"><Whiskers y={149}/><path fill="#e3879a" d="M 94 144 h 12 l -6 7 Z"/></g>
  </g>
}

pub view Fox(mood: Mood) {
  <path fill="#d9722f" d="M 132 236 C 190 240 200 190 178 148 C 152 164 144 196 132 212 Z"/>
  <path
    fill="#faf0e0"
    d="M 178 148 Q 162 158 154 176 l 11 -3 l 5 11 l 7 -9 l 11 6 Q 187 164 178 148 Z"
  />
  <Haunches coat="#d9722f" chest="#faf0e0"/>
  <g class="head" data-drawing="fox">
    <Mirrored>
      <path fill="#d9722f" d="M 58 120 Q 46 88 54 60 Q 82 74 92 100 Z"/>
      <path class="patch" fill="#53333a" d="M 63 106 Q 57 88 60 73 Q 74 84 80 99 Z"/>
    </Mirrored>
    <path
      fill="#d9722f"
      d="M 42 142 C 56 122 58 94 100 94 S 144 122 158 142 Q 130 172 100 178 Q 70 172 42 142 Z"
    />
    <path
      fill="#faf0e0"
      d="M 42 142 Q 78 130 100 158 Q 122 130 158 142 Q 130 172 100 178 Q 70 172 42 142 Z"
    />
    <Eyes mood={mood} y={127} spread={19} size={8} color="#f6d474"/>
    <Mouth mood={mood} y={166} reach={8}/>
    <ellipse class="nose" fill="#3a2a35" cx="100" cy="156" rx="7" ry="5"/>
  </g>
}

pub view Hare(mood: Mood) {
  <circle fill="#faf0e0" cx="152" cy="222" r="13"/>
  <Haunches coat="#b98d5c" chest="#f1dfc0"/>
  <g class="head" data-drawing="hare">
    <Mirrored>
      <path fill="#b98d5c" d="M 78 110 C 54 80 52 40 64 18 C 88 36 98 74 96 104 Z"/>
      <path class="patch" fill="#e8b4a8" d="M 83 98 C 68 76 64 54 67 36 C 80 52 88 76 88 98 Z"/>
    </Mirrored>
    <path
      fill="#b98d5c"
      d="M 100 96 C 128 96 134 122 139 144 C 144 184 56 184 61 144 C 66 122 72 96 100 96 Z"
    />
    <ellipse class="patch" fill="#f1dfc0" cx="100" cy="157" rx="21" ry="14"/>
    <Eyes mood={mood} y={129} spread={19} size={9} color="#f3c877"/>
    <path class="fine" fill="#ffffff" d="M 95 161 v 9 h 10 v -9 m -5 0 v 9"/>
    <Mouth mood={mood} y={158}/>
    <g class="nose"><Whiskers y={151}/><path fill="#b9666c" d="M 94 146 h 12 l -6 7 Z"/></g>
  </g>
}

pub view Rat(mood: Mood) {
  <path fill="#e8a9ae" d="M 140 236 C 200 236 160 190 186 160 C 148 184 184 228 140 227 Z"/>
  <Haunches coat="#9b96a3" chest="#e6e0e2"/>
  <path fill="#c8473f" d="M 70 168 Q 100 182 130 168 L 126 182 L 100 202 L 74 182 Z"/>
  <g class="head" data-drawing="rat">
    <Mirrored>
      <circle fill="#9b96a3" cx="60" cy="104" r="24"/>
      <circle class="patch" fill="#e8a9ae" cx="60" cy="105" r="15"/>
    </Mirrored>
    <path
      fill="#9b96a3"
      d="M 100 102 C 150 102 146 150 112 176 Q 100 184 88 176 C 54 150 50 102 100 102 Z"
    />
    <Eyes mood={mood} y={133} spread={16}/>
    <Mouth mood={mood} y={166} reach={8}/>
    <g class="nose">
      <Whiskers y={155}/><ellipse fill="#e3879a" cx="100" cy="155" rx="7" ry="5.5"/>
    </g>
  </g>
}

pub view Goat(mood: Mood) {
  <Haunches coat="#e7ddcb" chest="#cdbda2"/>
  <path fill="#e9c46a" d="M 90 214 Q 90 196 100 196 T 110 214 Z"/>
  <g class="head" data-drawing="goat">
    <Mirrored>
      <path fill="#94795a" d="M 92 96 C 90 58 58 40 38 66 C 58 58 72 74 74 102 Z"/>
      <path class="line fine" d="M 72 84 l 14 -8 M 64 71 l 9 -10"/>
      <path fill="#cdbda2" d="M 72 108 Q 44 104 26 130 Q 54 140 74 124 Z"/>
    </Mirrored>
    <path fill="#f7f1e4" d="M 86 170 Q 88 190 102 200 Q 104 186 114 170 Z"/>
    <path
      fill="#e7ddcb"
      d="M 100 90 C 146 90 134 134 124 160 C 118 184 82 184 76 160 C 66 134 54 90 100 90 Z"
    />
    <Eyes mood={mood} y={122} spread={18} size={8} color="#eec04f"/>
    <Mouth mood={mood} y={164} reach={10}/>
    <path class="nose" fill="#d99a9a" d="M 90 149 Q 100 145 110 149 L 100 158 Z"/>
  </g>
}

pub view Bat(mood: Mood) {
  <Mirrored>
    <path
      fill="#5c4670"
      d="M 82 176 L 34 138 Q 6 170 8 214 Q 24 200 34 222 Q 48 206 58 230 Q 68 218 82 226 Z"
    />
    <path class="line fine" d="M 34 222 V 138 L 58 230"/>
    <path fill="#5c4670" d="M 84 226 l -6 12 h 18 l -2 -12 Z"/>
  </Mirrored>
  <ellipse fill="#8d6f68" cx="100" cy="198" rx="29" ry="34"/>
  <ellipse class="patch" fill="#cdae94" cx="100" cy="202" rx="16" ry="21"/>
  <g class="head" data-drawing="bat">
    <Mirrored>
      <path fill="#8d6f68" d="M 66 132 Q 40 104 48 66 Q 84 78 94 112 Z"/>
      <path class="patch" fill="#e3a9a4" d="M 68 118 Q 54 100 56 79 Q 76 90 83 110 Z"/>
    </Mirrored>
    <ellipse fill="#8d6f68" cx="100" cy="141" rx="39" ry="35"/>
    <Eyes mood={mood} y={136} spread={17} size={9}/>
    <Mirrored><path class="fine" fill="#ffffff" d="M 90 161 l 3 8 l 3 -7 Z"/></Mirrored>
    <Mouth mood={mood} y={160} reach={12}/>
    <path class="nose" fill="#e3a9a4" d="M 100 143 l 7 9 q -7 4 -14 0 Z"/>
  </g>
}

pub view Hedgehog(mood: Mood) {
  for turn in [-100, -80, -60, -40, -20, 0, 20, 40, 60, 80, 100] {
    <path fill="#4f3b34" d="M 84 122 L 100 86 L 116 122 Z" transform="rotate({turn} 100 176)"/>
  }
  for turn in [-110, -90, -70, -50, -30, -10, 10, 30, 50, 70, 90, 110] {
    <path
      fill="#7d5f49"
      d="M 100 176 L 87 126 L 100 98 L 113 126 Z"
      transform="rotate({turn} 100 176)"
    />
  }
  <ellipse fill="#e9cfa6" cx="100" cy="202" rx="46" ry="35"/>
  <Mirrored>
    <ellipse fill="#c79f7a" cx="76" cy="233" rx="13" ry="6"/>
    <path class="line" d="M 70 198 q 14 2 14 10 q -8 4 -16 0"/>
  </Mirrored>
  <g class="head" data-drawing="hedgehog">
    <Mirrored><circle fill="#c79f7a" cx="69" cy="131" r="9"/></Mirrored>
    <path
      fill="#e9cfa6"
      d="M 100 130 C 130 108 148 146 134 170 Q 100 202 66 170 C 52 146 70 108 100 130 Z"
    />
    <Eyes mood={mood} y={151} spread={17}/>
    <Mouth mood={mood} y={174} reach={7}/>
    <ellipse class="nose" fill="#3a2a35" cx="100" cy="164" rx="6" ry="5"/>
  </g>
}
