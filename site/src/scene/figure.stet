// Draws a person in their costume, with their head at the origin.
import ./costumes { Costume, Shape }

pub table Mood | brows: Str                                         | mouth: Str {
  calm         | "M-23 -17 H-10 M10 -17 H23"                        | "M-9 29 Q0 34 9 29 Q0 32 -9 29Z"
  whispering   | "M-23 -19 L-10 -15 M10 -15 L23 -19"                | "M-9 30 a4 5 0 1 0 8 0 a4 5 0 1 0 -8 0Z"
  listening    | "M-23 -19 Q-16 -24 -10 -20 M10 -17 H23"            | "M-6 30 H6Z"
  puzzled      | "M-23 -14 L-10 -17 M10 -21 Q17 -26 23 -20"         | "M-9 32 L9 28Z"
  pleased      | "M-23 -18 Q-16 -24 -10 -20 M10 -20 Q16 -24 23 -18" | "M-13 26 Q0 47 13 26Z"
  shocked      | "M-24 -19 L-10 -24 M10 -24 L24 -19"                | "M-8 32 a8 10 0 1 0 16 0 a8 10 0 1 0 -16 0Z"
  coughing     | "M-23 -19 L-9 -13 M9 -13 L23 -19"                  | "M-7 30 a7 6 0 1 0 14 0 a7 6 0 1 0 -14 0Z"
}

// `gaze` runs from -1 for looking left to 1 for right. `away` runs from 0 for someone who faces us
// to 1 for someone whose back is turned.
pub view Figure(costume: Costume, mood: Mood = :calm, gaze: F64 = 0.0, away: F64 = 0.0) {
  <g class="figure {mood.name}">
    <path fill={costume.coat} d="M-74 320 V104 Q-74 58 -22 52 H22 Q74 58 74 104 V320Z"/>
    <path class="crease" d="M-53 108 V320 M53 108 V320"/>
    <g opacity={1.0 - away}><Shapes shapes={costume.chest}/></g>
    <g class="head" style.rotate="{gaze * 7.0}deg">
      <Shapes shapes={costume.behind}/>
      <g fill={costume.skin}>
        <rect x="-14" y="34" width="28" height="24" rx="9"/>
        <ellipse cx="-43" cy="4" rx="8" ry="11"/>
        <ellipse cx="43" cy="4" rx="8" ry="11"/>
        <ellipse rx="42" ry="48"/>
      </g>
      <path class="crease" d="M-44 -1 q-4 5 0 10 M44 -1 q4 5 0 10"/>
      <g class="face" opacity={1.0 - away} style.translate="{gaze * 6.0}px">
        <Face costume={costume} mood={mood} gaze={gaze}/>
      </g>
      <ellipse cy="-4" rx="43" ry="46" fill={costume.hair} opacity={away}/>
      <Shapes shapes={costume.hat}/>
    </g>
    <Hand costume={costume} mood={mood}/>
  </g>
}

view Face(costume: Costume, mood: Mood, gaze: F64) {
  <circle class="cheek" cx="-24" cy="14" r="8"/>
  <circle class="cheek" cx="24" cy="14" r="8"/>
  if mood == :coughing {
    <path class="brows" d="M-22 -6 L-11 -3 L-22 0 M22 -6 L11 -3 L22 0"/>
  } else {
    <g class="eyes">
      for side in [-16, 16] {
        <ellipse class="white" cx={side} cy="-4" rx="7" ry={if mood == :shocked { 9 } else { 6 }}/>
        <circle class="pupil" cx={F64(side) + gaze * 3.0} cy="-4" r="3.6"/>
      }
    </g>
  }
  <path class="brows" d={mood.brows}/>
  <Shapes shapes={costume.face}/>
  <path class="nose" d="M-6 11 Q0 17 6 11"/>
  <path class="mouth" d={mood.mouth}/>
}

view Hand(costume: Costume, mood: Mood) {
  match mood {
    :whispering => <g class="hand" transform="scale(-1 1)">
      <path class="sleeve" fill={costume.coat} d="M-66 122 L-25 57 L0 70 L-36 140Z"/>
      <path fill={costume.skin} d="M-22 58 Q-24 30 -12 16 Q-2 14 -4 36 L6 42 Q8 58 -4 66Z"/>
      <path class="crease" d="M-22 58 Q-24 30 -12 16 Q-2 14 -4 36 L6 42"/>
    </g>
    :coughing => <g class="hand">
      <path class="sleeve" fill={costume.coat} d="M76 112 L24 40 L3 56 L50 134Z"/>
      <circle class="glove" cx="9" cy="38" r="15"/>
    </g>
    else => {}
  }
}

view Shapes(shapes: [Shape]) {
  for i, shape in shapes key i {
    if shape.width is some(width) {
      <path d={shape.path} fill="none" stroke={shape.color} stroke-width={width}/>
    } else {
      <path d={shape.path} fill={shape.color}/>
    }
  }
}

// A head and shoulders, to go beside a name.
pub view Cameo(costume: Costume, mood: Mood = :calm) {
  <svg class="cameo" viewBox="-88 -98 176 176" aria-hidden="true">
    <Figure costume={costume} mood={mood}/>
  </svg>
}
