// A distance, with a gauge of how much of the tolerance it uses.
import icons { Icon }
import ../../share/color { Hundredths }
import ../../share/standard { Tolerance }

pub view Distance(amount: Hundredths, tolerance: Tolerance) {
  live is_over = amount > tolerance

  <span class="distance" class.over={@is_over}>
    if @is_over { <Icon name={icons.x} aria-label="over"/> }
    <span class="amount">"{amount}"</span>
    <span class="gauge">
      <span style.width="{min(amount, tolerance).units * 100 / tolerance.units}%"></span>
    </span>
  </span>
}
