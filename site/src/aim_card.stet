// Where a re-dye should land, and how far from there it may be.
import ../../share/aiming { Aim }
import ../../share/color { Light, Readings }
import ../../share/drift { drift }
import ./swatches { LabNumbers, Swatch }

// An aim moves alike under every light, so any of them gives its direction.
pub fn direction(aim: Aim, target: Readings) -> Text {
  if aim.readings == target {
    "the target itself"
  } else {
    drift(target.daylight, aim.readings.daylight)
  }
}

pub view AimCard(aim: Aim, target: Readings) {
  <div class="aim">
    <p>
      "Aim: " <strong>{direction(aim, target)}</strong>
      " · Leeway: " <strong>"ΔE {aim.leeway}"</strong>
    </p>
    <dl>
      for light in Light.all {
        <div>
          <dt>{light.label}</dt>
          <dd class="with-swatches">
            <Swatch lab={aim.readings.under(light)}/>
            <LabNumbers lab={aim.readings.under(light)}/>
          </dd>
        </div>
      }
    </dl>
  </div>
}
