// The animals that have feathers, scales or warts.
import ./face { Eyes, Mirrored, Mood, Mouth }

view Claws(color: Literal) {
  <Mirrored>
    <path fill={color} d="M 84 224 l -12 14 l 9 -3 l 4 4 l 4 -4 l 8 3 l -7 -14 Z"/>
  </Mirrored>
}

pub view Owl(mood: Mood) {
  <Claws color="#e9b44c"/>
  <path fill="#96704c" d="M 56 140 C 36 200 66 230 100 230 S 164 200 144 140 Z"/>
  <ellipse class="patch" fill="#ecd9b4" cx="100" cy="192" rx="30" ry="34"/>
  <Mirrored>
    <path fill="#6f5039" d="M 56 150 C 34 176 42 208 58 224 C 74 200 74 170 56 150 Z"/>
    <path class="line fine" d="M 84 184 l 5 6 l 5 -6 M 100 204 l -5 -6 M 84 208 l 5 6 l 5 -6"/>
  </Mirrored>
  <g class="head" data-drawing="owl">
    <path
      fill="#96704c"
      d="M 50 78 L 78 92 Q 100 86 122 92 L 150 78 L 148 108 C 166 184 34 184 52 108 Z"
    />
    <path
      fill="#ecd9b4"
      d="M 100 114 C 70 84 44 126 66 150 Q 84 164 100 154 Q 116 164 134 150 C 156 126 130 84 100 114 Z"
    />
    <Eyes mood={mood} y={130} spread={21} size={13} color="#f3a93c"/>
    <path class="nose" fill="#e9b44c" d="M 93 142 Q 100 134 107 142 L 100 158 Z"/>
  </g>
}

pub view Raven(mood: Mood) {
  <path fill="#353a5a" d="M 120 200 L 178 216 L 168 222 L 174 232 L 116 226 Z"/>
  <Claws color="#8a8798"/>
  <path fill="#474d73" d="M 70 140 C 44 190 66 228 100 228 S 156 190 130 140 Z"/>
  <Mirrored>
    <path fill="#353a5a" d="M 66 160 C 44 180 50 208 62 224 C 78 204 80 178 66 160 Z"/>
  </Mirrored>
  <path class="line gold" d="M 80 172 Q 100 204 120 172 M 100 189 v 18 h 6 m -6 -6 h 5"/>
  <g class="head" data-drawing="raven">
    <path
      fill="#474d73"
      d="M 92 94 l -6 -15 l 14 9 l 8 -14 l 3 20 C 146 102 142 146 128 166 l -8 -2 l -6 12 l -8 -5 l -6 11 l -6 -11 l -8 5 l -6 -12 l -8 2 C 58 146 54 102 92 94 Z"
    />
    <Eyes mood={mood} y={124} spread={16} size={9}/>
    <path
      class="nose"
      fill="#a4a0b2"
      d="M 88 142 Q 98 128 116 136 Q 144 142 152 160 Q 116 162 94 154 Z M 90 146 Q 120 146 150 159"
    />
  </g>
}

pub view Goose(mood: Mood) {
  <Claws color="#ee8f35"/>
  <path
    fill="#f6f2ea"
    d="M 86 130 C 90 170 56 168 56 200 C 58 236 150 240 168 196 L 178 168 Q 150 184 126 176 C 112 168 114 150 114 130 Z"
  />
  <path fill="#ddd6cc" d="M 102 194 Q 128 184 156 192 C 146 218 112 222 102 194 Z"/>
  <Mirrored><path fill="#6f9fd0" d="M 100 160 L 82 151 V 170 Z"/></Mirrored>
  <g class="head" data-drawing="goose">
    <circle fill="#6f9fd0" cx="100" cy="110" r="41"/>
    <circle class="line fine" cx="100" cy="110" r="35" stroke-dasharray="2 6"/>
    <ellipse fill="#f6f2ea" cx="100" cy="119" rx="28" ry="31"/>
    <Eyes mood={mood} y={114} spread={13} size={6}/>
    <path
      class="nose"
      fill="#ee8f35"
      d="M 100 121 C 110 121 112 132 120 138 Q 100 156 80 138 C 88 132 90 121 100 121 Z M 81 138 Q 100 145 119 138"
    />
  </g>
}

pub view Toad(mood: Mood) {
  <Mirrored><ellipse fill="#75893f" cx="42" cy="212" rx="22" ry="25"/></Mirrored>
  <path fill="#8fa34e" d="M 50 156 C 32 200 48 236 100 236 S 168 200 150 156 Z"/>
  <ellipse class="patch" fill="#e8e0a6" cx="100" cy="204" rx="34" ry="29"/>
  <Mirrored>
    <path
      fill="#8fa34e"
      d="M 54 198 L 60 226 L 48 238 l 13 -3 l 5 4 l 5 -4 l 12 3 L 74 226 L 74 202"
    />
  </Mirrored>
  <g class="head" data-drawing="toad">
    <path
      fill="#8fa34e"
      d="M 52 132 C 44 96 86 92 90 118 H 110 C 114 92 156 96 148 132 C 186 198 14 198 52 132 Z"
    />
    <Mirrored>
      <path
        class="patch warts"
        d="M 54 146 h 0 M 63 141 h 0 M 94 128 h 0 M 32 204 h 0 M 38 216 h 0"
      />
    </Mirrored>
    <Eyes mood={mood} y={120} spread={30} size={11} color="#f0c04a"/>
    <Mouth mood={mood} y={156} reach={34}/>
    <path class="nose line" d="M 94 141 v 3 M 106 141 v 3"/>
  </g>
}

pub view Adder(mood: Mood) {
  <path fill="#7fa08a" d="M 150 230 C 190 232 190 204 182 186 C 178 206 170 212 150 212 Z"/>
  <rect fill="#7fa08a" x="36" y="208" width="128" height="30" rx="15"/>
  <rect fill="#7fa08a" x="52" y="184" width="96" height="28" rx="14"/>
  <path
    class="line markings"
    d="M 50 226 l 10 -7 l 10 9 l 10 -9 l 10 9 l 10 -9 l 10 9 l 10 -9 l 10 9 l 10 -9 l 10 7 M 62 200 l 8 -6 l 9 9 M 122 202 l 8 -8 l 8 6"
  />
  <path fill="#7fa08a" d="M 86 200 C 106 176 76 166 84 136 H 116 C 108 160 136 176 114 202"/>
  <g class="head" data-drawing="adder">
    <path class="line tongue" d="M 100 150 v 16 l -5 6 m 5 -6 l 5 6"/>
    <path
      fill="#7fa08a"
      d="M 100 92 C 150 92 148 132 122 150 Q 100 162 78 150 C 52 132 50 92 100 92 Z"
    />
    <path class="line markings" d="M 91 99 l 9 12 l 9 -12"/>
    <Eyes mood={mood} y={122} spread={20} size={9} color="#ec8a4a"/>
    <Mouth mood={mood} y={144} reach={14}/>
    <path class="nose line" d="M 96 135 v 2 M 104 135 v 2"/>
  </g>
}
