// Drawings of the water in a bottle.
import ../../share/wording { milliliters }
import ../../src/bottles { Level }

fn percent(volume: Int, level: Level) -> F64 { F64(volume * 1000 / max(1, level.kept)) / 10.0 }

// A bar whose whole length is what was kept. `taking` is part of what's free.
pub view Gauge(level: Level, taking: Int = 0) {
  <span class="gauge" role="img" aria-label={description(level)}>
    <span class="promised" style.width="{percent(level.promised, level)}%"></span>
    if taking > 0 {
      <span class="taking" style.width="{percent(taking, level)}%"></span>
    }
    <span class="free" style.width="{percent(level.free - taking, level)}%"></span>
  </span>
}

// In the drawing, the water stands on this line, and is one unit high for each percent.
const bottom = 144.0

// A bottle with its promised water at the bottom, and its free water above that.
pub view BottleDrawing(level: Level) {
  live left = percent(level.left, level)
  live promised = percent(level.promised, level)

  <svg class="bottle-drawing" viewBox="0 0 90 154" role="img" aria-label={description(level)}>
    <rect class="cap" x="29" y="2" width="32" height="13" rx="3"/>
    <path
      class="glass"
      d="M33 15h24v7c0 7 26 7 26 22v98a8 8 0 0 1-8 8H15a8 8 0 0 1-8-8V44c0-15 26-15 26-22z"
    />
    <rect class="free" x="12" width="66" y={bottom - @left} height={@left - @promised}/>
    <rect class="promised" x="12" width="66" y={bottom - @promised} height={@promised}/>
    <path class="marks" d="M66 44h12M70 69h8M66 94h12M70 119h8"/>
  </svg>
}

fn description(level: Level) -> Text {
  "{milliliters(level.free)} free and {milliliters(level.promised)} promised, of {milliliters(level.kept)} kept"
}
