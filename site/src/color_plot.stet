// Where each lot lies from the target under one light. The circle shows a* and b*, and the bar
// beside it shows L*. A distance takes in all three, so a lot can be inside both and still fail.
import ../../share/color { Hundredths, Lab, Light }
import ../../share/comparisons { compare_all }
import ../../share/markers { Point, place_labels }
import ../../share/matching { Pick }
import ../../share/standard { Part, Standard }

pub table mark(part: Part) -> Str {
  :body        => "B"
  :sleeves     => "S"
  :collar      => "Co"
  :cuffs       => "Cu"
  :hem         => "H"
  :pockets     => "P"
  :zipper_tape => "Z"
}

// How far from the middle of the drawing the furthest thing in it goes.
const radius = F64(markers.extent)

// The difference that's drawn at `radius`. It's the same for every light, so they can be compared.
fn reach(wanted: Standard, picks: [Pick]) -> Hundredths {
  var furthest: Hundredths = wanted.tolerance
  for pick in picks {
    furthest = max(furthest, color.worst_distance(wanted.target, pick.readings))
  }

  furthest
}

// SVG's y runs down, and yellower and lighter are drawn up.
data Spot { x: F64, y: F64, bar_y: F64 }

fn Spot.point(self) -> Point { Point { x: @x, y: @y } }

fn spot(lab: Lab, target: Lab, scale: F64) -> Spot {
  Spot {
    x: (F64(lab.a - target.a) * scale).round(),
    y: (F64(target.b - lab.b) * scale).round(),
    bar_y: (F64(target.l - lab.l) * scale).round(),
  }
}

pub view ColorPlot(wanted: Standard, picks: [Pick], light: Light) {
  live scale = radius / F64(reach(wanted, picks))
  live limit = (F64(wanted.tolerance) * @scale).round()
  live target = wanted.target.under(light)
  live spots = picks.map(pick => spot(pick.readings.under(light), @target, @scale))
  live labels = place_labels(@spots.map(it => it.point()))
  live by_lightness = picks.sorted_by(pick => pick.readings.under(light).l)

  <svg
    class="plot"
    viewBox="-106 -84 255 168"
    role="img"
    aria-label="The lots around the target in {light.label.lower_ascii()}"
  >
    <circle class="limit" r={@limit}/>
    <rect class="limit" x="112" y={-@limit} width="20" height={@limit * 2.0} rx="3"/>
    <Axes/>
    for comparison in compare_all(wanted.target, picks) key comparison.name() {
      from = spot(comparison.reference.under(light), @target, @scale)
      to = spot(comparison.readings.under(light), @target, @scale)
      is_over = comparison.under(light) > wanted.tolerance
      if is_over or comparison.against is not none {
        <line class="gap" class.too-wide={is_over} x1={from.x} y1={from.y} x2={to.x} y2={to.y}/>
      }
    }

    // The labels come last, so that no line crosses one.
    for i, at in @spots key i {
      label = @labels[i]
      if label != at.point() {
        <line class="leader" x1={at.x} y1={at.y} x2={label.x} y2={label.y}/>
        <circle class="dot" cx={at.x} cy={at.y} r="2.5"/>
      }
      <line class="level" x1="112" x2="132" y1={at.bar_y} y2={at.bar_y}/>
    }
    for i, pick in picks key pick.part {
      (at, label) = (@spots[i], @labels[i])
      <g class.moved={label != at.point()}>
        <circle class="lot" cx={label.x} cy={label.y} r="7"/>
        <text class="mark" x={label.x} y={label.y}>{mark(pick.part)}</text>
      </g>
    }

    // Marks on the bar would overlap, so only the lightest and the darkest lots are named.
    if @by_lightness.last() is some(lightest) {
      y = spot(lightest.readings.under(light), @target, @scale).bar_y
      <text class="level-mark" x="135" y={y - 4.0}>{mark(lightest.part)}</text>
    }
    if @by_lightness is [darkest, _, ..] {
      y = spot(darkest.readings.under(light), @target, @scale).bar_y
      <text class="level-mark" x="135" y={y + 4.0}>{mark(darkest.part)}</text>
    }
  </svg>
}

view Axes() {
  <path class="axis" d="M-68 0H68M0 -68V68M122 -68V68M112 0H132"/>
  <text x="0" y="-76">"yellower"</text>
  <text x="0" y="76">"bluer"</text>
  <text x="-87" y="0">"greener"</text>
  <text x="84" y="0">"redder"</text>
  <text x="122" y="-76">"lighter"</text>
  <text x="122" y="76">"darker"</text>
}
