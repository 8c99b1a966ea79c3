// The rainbow, drawn round the origin. It shows each of the orders that have been given so far.
import math { pi }
import ../rules/dilemma { Dilemma }
import ../rules/storm { Storm }

// The answers to a storm's three dilemmas. One is none until it has been given.
pub data Orders { favors_payer: Bool? = none, skimps: Bool? = none, works_late: Bool? = none }

pub fn Orders.of(answer: fn(Dilemma) -> Bool?) -> Orders {
  Orders { favors_payer: answer(:town), skimps: answer(:violet), works_late: answer(:supper) }
}

pub table Band | color: Literal {
  red          | "#e5484d"
  orange       | "#f6903d"
  yellow       | "#f9d142"
  green        | "#55b76b"
  blue         | "#3f9be0"
  indigo       | "#4a56b8"
  violet       | "#a24fd6"
}

const band_width = 14.0
const outer_radius = 214.0

// The arch is this much taller than a half circle, so that it stands over one town only.
const extra_height = 56.0

// How far along the arc the brushes have got when the supper bell rings, in percent.
const supper_mark = 70

fn Band.radius(self) -> F64 { outer_radius - F64(Int(self)) * band_width }

fn point(radius: F64, percent: Int) -> (F64, F64) {
  angle = pi * F64(percent) / 100.0
  (-radius * angle.cos(), -(radius + extra_height) * angle.sin())
}

// The points of one stretch of a band, which strays from the true arc by up to `wobble`.
fn arc(radius: F64, from: Int, to: Int, wobble: F64 = 0.0) -> Text {
  var points = List<Text>()
  for percent in from..=to {
    (x, y) = point(radius + wobble * (F64(percent - from) * 0.75).sin(), percent)
    points.push("{x.to_fixed(1)},{y.to_fixed(1)}")
  }

  points.join(" ")
}

pub view Rainbow(storm: Storm, orders: Orders) {
  <g fill="none" stroke-linejoin="round">
    for at, radius in [
      Band.red.radius() + band_width / 2.0,
      Band.violet.radius() - band_width / 2.0,
    ]
        key at {
      <polyline class="chalk" points={arc(radius, 0, 100)}/>
    }
    if orders.skimps is some(skimps) {
      <g class="before-supper"><Stretch from={0} to={supper_mark} skimps={skimps}/></g>
      if orders.works_late == true {
        wobble = if storm.tired_crew { 7.0 } else { 0.0 }
        <g class="after-supper" class.wobbly={storm.tired_crew}>
          <Stretch from={supper_mark} to={100} skimps={skimps} wobble={wobble}/>
        </g>
      }
    }
  </g>
}

view Stretch(from: Int, to: Int, skimps: Bool, wobble: F64 = 0.0) {
  for band in Band.all {
    is_thin = skimps and band == :violet
    <polyline
      class="band band-{band.name}"
      points={arc(band.radius(), from, to, wobble: wobble)}
      pathLength="1"
      stroke={band.color}
      stroke-width={if is_thin { 2.0 } else { band_width + 1.0 }}
      style.animation-delay="{Int(band) * 60}ms"
    />
  }
}

// The ladder stands where the work had got to at supper time.
pub view Ladder() {
  <g
    stroke="#8a5a33"
    stroke-width="3"
    stroke-linecap="round"
    transform="translate(140 28) rotate(-6)"
  >
    <path d="M-9 0V-215M9 0V-215"/>
    for rung in 1..=14 { <path d="M-9 {-15 * rung}h18" stroke-width="2"/> }
  </g>
}
