// All about the owner that the viewer has chosen.
import icons { Icon }
import ../life/names { name_of }
import ../life/owner { Owner, Timesheet, full_moisture }
import ../rules/reserve { full_reserve }
import ../session
import ./words { describe, milligrams, seconds }

// Both bars are drawn to this many ticks, so the owner turns for home just before they're level.
const bar_ticks = 600

pub view Card(limpet: Owner) {
  <section class="owner panel" aria-label="Chosen owner">
    <header>
      <h2>{name_of(limpet.number)}</h2>
      if limpet.is_alive() and limpet.reserve.is_hungry { <strong class="hungry">"Hungry"</strong> }
      <button class="ghost icon small" aria-label="Close" on.click={session.choose(none)}>
        <Icon name={icons.x}/>
      </button>
    </header>
    <p class="doing {limpet.activity.name}">{describe(limpet.activity)}</p>
    if limpet.is_present() { <Reckoning limpet={limpet}/> }
    if limpet.is_alive() {
      amount = limpet.reserve.amount
      <Gauge label="Reserve" value={amount} most={full_reserve} figure="{milligrams(amount)} mg"/>
    }
    if limpet.is_present() { <TimeSplit spent={limpet.spent}/> }
    <Record limpet={limpet}/>
    <Choices limpet={limpet}/>
  </section>
}

view Reckoning(limpet: Owner) {
  <TimeGauge label="Water expected" ticks={limpet.outing.expected_water(session.shore.rock.water)}/>
  <TimeGauge label="Trip home" ticks={limpet.outing.trip()}/>
  if limpet.moisture < full_moisture and not limpet.outing.is_home() {
    <TimeGauge label="Moisture left" ticks={limpet.moisture}/>
  }
}

view TimeGauge(label: Str, ticks: Int) {
  <Gauge label={label} value={ticks} most={bar_ticks} figure={seconds(ticks)}/>
}

view Gauge(label: Str, value: Int, most: Int, figure: Str) {
  <div class="gauge">
    <span>{label}</span>
    <progress aria-label={label} max={most} value={value}></progress>
    <b>{figure}</b>
  </div>
}

view TimeSplit(spent: Timesheet) {
  <div class="shares" aria-hidden="true">
    <i class="eating" style.flex-grow={spent.eating}></i>
    <i class="patrolling" style.flex-grow={spent.guarding}></i>
    <i class="homing" style.flex-grow={spent.homing}></i>
  </div>
  <ul class="legend" aria-label="How it spent its latest tide">
    <li class="eating">"Ate {seconds(spent.eating)}"</li>
    <li class="patrolling">"Guarded {seconds(spent.guarding)}"</li>
    <li class="homing">"Hurried {seconds(spent.homing)}"</li>
  </ul>
}

view Record(limpet: Owner) {
  live patches = session.shore.rock.garden_size(limpet.number)
  live eaten = milligrams(session.shore.rock.turf.eaten_by(:owner(limpet.number)))

  <ul class="legend muted">
    <li>{@patches.with_noun("patch", "patches")}</li>
    <li>"{@eaten} mg eaten"</li>
    <li>{limpet.evictions.with_noun("eviction")}</li>
  </ul>
}

view Choices(limpet: Owner) {
  <div class="row">
    if limpet.activity == :lifted {
      <button class="small" on.click={session.put_back(limpet.number)}>"Put back"</button>
    } else if limpet.is_present() {
      <button class="small" on.click={session.splash(limpet.splash_target())}>"Splash"</button>
      <button class="small" on.click={session.lift(limpet.number)}>"Lift away"</button>
    }
  </div>
}
