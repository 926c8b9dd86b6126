// Drawings of the water in a bottle.
import ../../share/wording { milliliters }
import ../../src/bottles { Level }

fn percent(volume: Int, level: Level) -> F64 { F64(volume * 1000 / max(1, level.kept)) / 10.0 }

// A bar whose whole length is what was kept. `taking` is part of what's free.
pub view Gauge(level: Level, taking: Int = 0) {
  <span
    class="gauge"
    role="img"
    aria-label="{milliliters(level.free)} free and {milliliters(level.promised)} promised, of {milliliters(level.kept)} kept"
  >
    <span class="promised" style.width="{percent(level.promised, level)}%"></span>
    if taking > 0 {
      <span class="taking" style.width="{percent(taking, level)}%"></span>
    }
    <span class="free" style.width="{percent(level.free - taking, level)}%"></span>
  </span>
}
