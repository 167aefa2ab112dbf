// Plays the blackout through, as it would go if the card were followed.
import icons { Icon }
import ../document
import ../rules/plan { Plan }
import ../rules/power { Time }
import ../rules/readings { Phase }
import ../rules/roster { Person }
import ../rules/steps
import ../stopwatch
import ../words { clock }
import ./gauge { Gauge }
import ./item_icon { ItemIcon }

pub view Drill() {
  live order = steps.in_card_order(document.plan)

  <section class="drill dark" aria-label="Blackout drill">
    <Controls/>
    <div class="roll-call">
      if @order.is_empty() {
        <p class="muted">"Add some machines to the outline first."</p>
      }
      <People plan={document.plan} time={stopwatch.time}/>
      for phase in [Phase.cut_off, :stopping, :running, :off] {
        <Group plan={document.plan} order={@order} phase={phase} time={stopwatch.time}/>
      }
    </div>
    <div class="gauges">
      for at, item in document.ship.items {
        if item.is_battery() {
          <Gauge plan={document.plan} at={at} time={stopwatch.time}/>
        }
      }
    </div>
  </section>
}

view Controls() {
  <header>
    <p class="stopwatch">
      <span role="timer">{clock(stopwatch.time)}</span><small>"since the mains failed"</small>
    </p>
    <button class="primary" disabled={stopwatch.end == 0} on.click={stopwatch.start_or_pause()}>
      if stopwatch.is_running {
        <Icon name={icons.pause}/>"Pause"
      } else if 0 < stopwatch.time < stopwatch.end {
        <Icon name={icons.play}/>"Resume"
      } else {
        <Icon name={icons.zap_off}/>"Cut the mains"
      }
    </button>
    <button on.click={stopwatch.reset()}>"Reset"</button>
    <div class="segmented" role="group" aria-label="Speed">
      for speed in [1, 10, 60] {
        <button aria-pressed={stopwatch.speed == speed} on.click={stopwatch.set_speed(speed)}>
          "{speed}×"
        </button>
      }
    </div>
    <input
      type="range"
      aria-label="Time"
      aria-valuetext={clock(stopwatch.time)}
      min="0"
      max={stopwatch.end}
      value={stopwatch.time}
      on.input={stopwatch.go_to(value)}
    />
  </header>
}

view People(plan: Plan, time: Time) {
  crew = plan.crew else return

  <div class="people">
    <h3>"People on watch"</h3>
    <ul>
      for number in 1..=crew {
        <li>
          <Icon name={icons.user}/>
          <span>"Person {number}"</span>
          if readings.in_hand(plan, Person(number), time) is some(at) {
            <span class="whereabouts">"at {plan.item(at).name}"</span>
          } else {
            <span class="whereabouts muted">"free"</span>
          }
        </li>
      }
    </ul>
  </div>
}

table heading(phase: Phase) -> Str {
  :cut_off  => "Lost power"
  :stopping => "Shutting down"
  :running  => "Still to stop"
  :off      => "Safely off"
}

fn timing(plan: Plan, at: Size, phase: Phase, time: Time) -> Text {
  match phase {
    :cut_off => "at {clock(plan.end(at))}"
    :stopping => "{clock(plan.off(at) - time)} to go"
    :running => "in {clock(plan.start(at) - time)}"
    :off => "at {clock(plan.off(at))}"
  }
}

view Group(plan: Plan, order: [Size], phase: Phase, time: Time) {
  members = order.filter(at => readings.phase(plan, at, time) == phase)

  if members.is_empty() { return }
  <div class="phase-{phase.name}">
    <h3>{heading(phase)}</h3>
    <ul>
      for at in members {
        <li>
          <ItemIcon item={plan.item(at)}/>
          <span>{plan.item(at).name}</span>
          <span>{timing(plan, at, phase, time)}</span>
        </li>
      }
    </ul>
  </div>
}
