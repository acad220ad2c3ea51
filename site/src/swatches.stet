// Colors on the screen. A browser can draw CIELAB itself, so nothing is converted here.
import ../../share/color { Lab, Light, Readings }

pub view Swatch(lab: Lab, ...span) {
  <span class="swatch" style.background-color="lab({lab.l} {lab.a} {lab.b})" ...></span>
}

// One piece under each of the lights.
pub view Swatches(readings: Readings) {
  <span class="swatches">
    for light in Light.all { <Swatch lab={readings.under(light)}/> }
  </span>
}

pub view LabNumbers(lab: Lab) {
  <span class="lab-numbers">
    <span><i>"L* "</i>"{lab.l} "</span>
    <span><i>"a* "</i>"{lab.a} "</span>
    <span><i>"b* "</i>"{lab.b}"</span>
  </span>
}
