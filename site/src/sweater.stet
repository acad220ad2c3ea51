// A drawing of a sweater under one light, with each part in the color of its lot.
import ../../share/color { Lab, Light }
import ../../share/matching { Pick }
import ../../share/standard { Part, Standard }

table outline(part: Part) -> Literal {
  :body        => "M68 26L85 18H115L132 26L138 72L137 146H63L62 72Z"
  :sleeves     => "M68 26Q52 31 46 48L22 128L42 134L62 72ZM132 26Q148 31 154 48L178 128L158 134L138 72Z"
  :collar      => "M83 19L86 6Q100 11 114 6L117 19Q113 31 100 33Q87 31 83 19Z"
  :cuffs       => "M22 128L42 134L36 152L18 146.5ZM178 128L158 134L164 152L182 146.5Z"
  :hem         => "M63 146H137L135 161H65Z"
  :pockets     => "M69 112H89V134Q89 138 85 138H73Q69 138 69 134ZM131 112H111V134Q111 138 115 138H127Q131 138 131 134Z"
  :zipper_tape => "M94 8.5H106V161H94Z"
}

// Returns none for a part that's still to be picked. One that the standard doesn't list is taken to
// be knitted from the body's yarn, or else to be right on target.
fn color_of(part: Part, wanted: Standard, picks: [Pick], light: Light) -> Lab? {
  source = if wanted.parts.has(part) { part } else { Part.body }
  if not wanted.parts.has(source) { return wanted.target.under(light) }
  picks.first_where(pick => pick.part == source).map(pick => pick.readings.under(light))
}

// `gain` multiplies each part's difference from the target, which is often too small to see.
pub view Sweater(wanted: Standard, picks: [Pick], light: Light, gain: Int) {
  live target = wanted.target.under(light)

  <svg
    class="sweater"
    viewBox="10 0 180 168"
    role="img"
    aria-label="The sweater in {light.label.lower_ascii()}"
  >
    for part in Part.all {
      if color_of(part, wanted, picks, light) is some(lab) {
        l = @target.l + (lab.l - @target.l) * gain
        a = @target.a + (lab.a - @target.a) * gain
        b = @target.b + (lab.b - @target.b) * gain
        <path class="part-{part.name}" d={outline(part)} fill="lab({l} {a} {b})"/>
      } else {
        <path class="part-{part.name} unpicked" d={outline(part)}/>
      }
    }
    if wanted.parts.has(:zipper_tape) { <path class="teeth" d="M100 10V161"/> }
  </svg>
}
