// The title, and a gauge of the tide.
import ../rules/tide { Tide }
import ../session
import ./words { seconds }

fn forecast(now: Tide) -> Text {
  if now.is_rising {
    "High water in {seconds(now.peak() - now.level)}"
  } else {
    "Low water in {seconds(now.level)}"
  }
}

pub view Masthead() {
  live now = session.shore.rock.water.tide

  <header class="masthead panel">
    <h1>"The Limpet Barbers"</h1>
    <p>"Tap the rock to splash it. Tap a big limpet to meet it, or drag it away."</p>
  </header>
  <div class="tide panel">
    <strong>"Tide {@now.number + 1}"</strong>
    <span>{forecast(@now)}</span>
    <progress aria-label="Height of the tide" max={@now.peak()} value={@now.level}></progress>
  </div>
}
