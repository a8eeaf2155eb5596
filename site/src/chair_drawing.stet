// A sketch of a chair with the parts that it needs, each in the color of its stage. A part that has
// too few pieces is dotted.
import ../../share/parts { Part }
import ../../src/chairs { Chair }

// Each part's strokes, in a box of 140 by 184.
const short_back_legs = "M56 83 V150 M116 89 V156"
const tall_back_legs = "M63 8 Q56 45 56 87 V150 M123 14 Q116 51 116 93 V156"
const short_front_legs = "M20 97 V168 M84 104 V176"
const tall_front_legs = "M20 74 V168 M84 81 V176"
const rungs = "M20 126 L84 133 L116 114 M20 148 L84 155 L116 136 M20 124 L56 108 M20 146 L56 130 M56 119 L116 125"
const top_slat = "M62 22 Q93 14 120 28"
const lower_slats = "M59 43 Q89 36 117 49 M58 64 Q87 58 115 70"
const spindles = "M74 20 L68 88 M86 19 L80 89 M98 21 L92 91 M109 24 L104 92"
const arms = "M15 75 Q36 62 57 57 M79 82 Q98 69 117 63"
const seat = "M20 103 L84 110 L116 93 L56 87 Z"

fn has_part(chair: Chair, part: Part) -> Bool {
  chair.details.list.line(part) is not none or chair.bundles.any(it => it.details.part == part)
}

// A part is only as dry as its wettest bundle.
fn look_of(chair: Chair, part: Part) -> HtmlName {
  if chair.status is :joined(_) { return "stage-built" }
  if chair.missing.has(part) { return "missing" }
  wettest = chair.bundles.filter(it => it.details.part == part).min_by(it => Int(it.stage))
    else return "untracked"

  if wettest.is_green { return "stage-green" }
  "stage-{wettest.stage.name}"
}

pub view ChairDrawing(chair: Chair) {
  (has_slats, has_spindles) = (has_part(chair, :slats), has_part(chair, :spindles))
  has_arms = has_part(chair, :arms)
  has_back = has_slats or has_spindles or has_arms
  legs = look_of(chair, :legs)

  // The words beside a drawing say all that it shows. It's drawn from back to front.
  <svg viewBox={if has_back { "0 0 140 184" } else { "0 38 140 184" }} aria-hidden="true">
    if has_spindles {
      <path class="spindles {look_of(chair, :spindles)}" d={spindles}/>
    }
    if has_back {
      <path class="slats {look_of(chair, :slats)}" d={top_slat}/>
    }
    if has_slats and not has_spindles {
      <path class="slats {look_of(chair, :slats)}" d={lower_slats}/>
    }
    <path class="legs {legs}" d={if has_back { tall_back_legs } else { short_back_legs }}/>
    <path class="rungs {look_of(chair, :rungs)}" d={rungs}/>
    <path class="seat {look_of(chair, :seat)}" d={seat}/>
    <path class="legs {legs}" d={if has_arms { tall_front_legs } else { short_front_legs }}/>
    if has_arms { <path class="arms {look_of(chair, :arms)}" d={arms}/> }
  </svg>
}

pub view FinishedLadderback() {
  <svg class="stage-built" viewBox="0 0 140 184" aria-hidden="true">
    <path class="slats" d="{top_slat} {lower_slats}"/>
    <path class="legs" d={tall_back_legs}/>
    <path class="rungs" d={rungs}/>
    <path class="seat" d={seat}/>
    <path class="legs" d={short_front_legs}/>
  </svg>
}
