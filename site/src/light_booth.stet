// The set under each of the three lights, side by side.
import ../../share/color { Light }
import ../../share/comparisons { compare_all }
import ../../share/matching { Pick }
import ../../share/standard { Standard }
import ./color_plot { ColorPlot, mark }
import ./gauge { Distance }
import ./sweater { Sweater }

pub view LightBooth(wanted: Standard, picks: [Pick]) {
  var is_exaggerated = false
  live all = compare_all(wanted.target, picks)

  <div class="booth">
    for light in Light.all {
      <figure class="light-{light.name}">
        <figcaption>
          <strong>{light.label}</strong>
          if @all.map(comparison => comparison.under(light)).max() is some(widest) {
            <Distance amount={widest} tolerance={wanted.tolerance}/>
          }
        </figcaption>
        <div class="cabinet">
          <Sweater
            wanted={wanted}
            picks={picks}
            light={light}
            gain={if @is_exaggerated { 8 } else { 1 }}
          />
        </div>
        <ColorPlot wanted={wanted} picks={picks} light={light}/>
      </figure>
    }
    <div class="key">
      <small>
        "Green is the tolerance around the target. "
        {wanted.parts.map(part => "{mark(part)}: {part.label.lower_ascii()}").join(", ")}
      </small>
      <label>
        <input type="checkbox" role="switch" checked={edit @is_exaggerated}/>
        "Exaggerate differences"
      </label>
    </div>
  </div>
}
