// The controls along the bottom of the window.
import ../session { Pace }
import ./ledger { Ledger }

pub view Toolbar() {
  var shows_ledger = false
  live set_height = session.shore.rock.turf.set_height

  <div class="toolbar panel">
    <div class="segmented" role="group" aria-label="Speed">
      for pace in Pace.all {
        <button aria-pressed={session.pace == pace} on.click={session.set_pace(pace)}>
          {pace.label}
        </button>
      }
    </div>
    <label class="set-height" data-tip="No owner trims its garden any shorter than this">
      "Set height"
      <input
        type="range"
        aria-label="Set height"
        min="100"
        max="900"
        step="100"
        value={@set_height}
        on.input={session.set_height(value)}
      />
      <output>"{(F64(@set_height) / 1000.0).to_fixed(1)} mm"</output>
    </label>
    <button class="ghost" on.click={session.choose_next()}>"Next owner"</button>
    <button class="ghost" on.click={@shows_ledger = true}>"Ledger"</button>
  </div>
  if @shows_ledger { <Ledger on.close={@shows_ledger = false}/> }
}
