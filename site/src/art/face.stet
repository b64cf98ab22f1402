// The eyes, brows and mouth that every portrait shares. A face is centered on x = 100.

pub type Mood = calm | glad | glum | startled

// `spread` is how far each eye is from the middle of the face.
pub view Eyes(mood: Mood, y: Int, spread: Int, size: Int = 7, color: Literal = "#fffaf0") {
  for side in [-1, 1] {
    <g transform="translate({100 + side * spread} {y}) scale({side} 1)">
      <g class="eye">
        if mood == :glad {
          <path class="line" d="M {-size} 2 Q 0 {-size} {size} 2"/>
        } else {
          <circle r={size} fill={color}/>
          <circle class="pupil" r={F64(size) * (if mood == :startled { 0.3 } else { 0.64 })}/>
          <circle class="glint" cx={F64(side * size) * 0.22} cy={F64(size) * -0.25} r="1.4"/>
        }
      </g>
      <g transform="translate(0 {-size - 5})">
        <path class="line brow" class.right={side == 1} d={brow(mood)}/>
      </g>
    </g>
  }
}

table brow(mood: Mood) -> Str {
  :calm or :glad => "M -6 0 Q 0 -3 7 1"
  :glum          => "M -6 -3 Q 0 -1 8 3"
  :startled      => "M -6 -2 Q 0 -8 7 -2"
}

// `reach` is half of the mouth's width.
pub view Mouth(mood: Mood, y: Int, reach: Int = 9) {
  live left = 100 - reach

  match mood {
    :calm => <path class="line" d="M {@left} {y} q {reach} 5 {reach * 2} 0"/>
    :glad => <path fill="#8c3045" d="M {@left} {y - 1} q {reach} 16 {reach * 2} 0 Z"/>
    :glum => <path class="line" d="M {@left} {y + 4} q {reach} -7 {reach * 2} 0"/>
    :startled => <ellipse fill="#8c3045" cx="100" cy={y + 3} rx="4.5" ry="5"/>
  }
}

// Draws something on the left of the face, and its reflection on the right.
pub view Mirrored(children: view()) {
  <g>children()</g>
  <g transform="translate(200 0) scale(-1 1)">children()</g>
}
