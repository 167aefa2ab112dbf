// A battery's charge during the drill, with the machines that are drawing from it.
import ../rules/plan { Plan }
import ../rules/power { Time }
import ../rules/readings
import ../words { clock }

const low_percent = 25.0

pub view Gauge(plan: Plan, at: Size, time: Time) {
  percent = readings.percent_left(plan, at, time)

  <article class="gauge" class.is-low={percent < low_percent} class.is-out={percent == 0.0}>
    <h3>{plan.item(at).name}</h3>
    <div class="cell">
      <div style.width="{percent}%"></div>
      <strong>"{percent.to_fixed(0)}%"</strong>
    </div>
    <p>{status(plan, at, time)}</p>
    <ul>
      for load in readings.loads_on(plan, at, time) {
        <li class="phase-{readings.phase(plan, load, time).name}">{plan.item(load).name}</li>
      }
    </ul>
  </article>
}

fn status(plan: Plan, at: Size, time: Time) -> Text {
  if time < power.supply_end(plan.network, plan.outcome.ends, at) {
    "Standing by, since its outlet has power"
  } else if time < plan.end(at) or plan.end(at) == power.horizon {
    "Supplying {power.watts_at(plan.network, plan.outcome.timetable.offs, at, time).with_commas()} W"
  } else {
    "Out since {clock(plan.end(at))}"
  }
}
