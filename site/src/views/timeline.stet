// The drawings beside the outline's rows: a bar for each machine, and the charge of each battery.
import ../rules/plan { Plan }
import ../rules/readings
import ../words { clock }
import ./scale { Scale }

pub view Axis(scale: Scale) {
  <span class="axis" aria-hidden="true">
    for time in scale.marks() {
      <span style.left="{scale.percent(time)}%">{clock(time)}</span>
    }
  </span>
}

pub view Track(plan: Plan, at: Size, scale: Scale) {
  <span class="track" aria-hidden="true" style.background-size="{scale.percent(scale.step)}% 100%">
    match plan.item(at).kind {
      :battery(_) => <Charge plan={plan} at={at} scale={scale}/>
      :machine(_) => <Life plan={plan} at={at} scale={scale}/>
      :strip => {}
    }
    if plan.unattended_ends[at] < scale.span {
      <span class="unattended" style.left="{scale.percent(plan.unattended_ends[at])}%"></span>
    }
  </span>
}

view Life(plan: Plan, at: Size, scale: Scale) {
  on_until = plan.on_until(at)

  <Bar phase="running" from={0} to={min(plan.start(at), on_until)} scale={scale}/>
  <Bar phase="stopping" from={plan.start(at)} to={on_until} scale={scale}/>
  if plan.item(at).shutdown_seconds() > 0 {
    <Bar phase="unpowered" from={on_until} to={plan.off(at)} scale={scale}/>
  }
}

view Bar(phase: Literal, from: Int, to: Int, scale: Scale) {
  (left, right) = (scale.percent(from), scale.percent(to))

  if left < right {
    <span class="bar {phase}" style.left="{left}%" style.width="{right - left}%"></span>
  }
}

view Charge(plan: Plan, at: Size, scale: Scale) {
  corners = readings.bends(plan, at, scale.span).map(time => {
    "{scale.percent(time).to_fixed(1)},{(100.0 - readings.percent_left(plan, at, time)).to_fixed(1)}"
  })

  <svg class="charge" viewBox="0 0 100 100" preserveAspectRatio="none">
    <polygon points="0,100 {corners.join(" ")} 100,100"/>
  </svg>
}

pub view Legend() {
  <ul class="legend" aria-label="Key to the timeline">
    <li><i class="running"></i>"Running"</li>
    <li><i class="stopping"></i>"Shutting down"</li>
    <li><i class="unpowered"></i>"Time it lacks"</li>
    <li><i class="charged"></i>"Charge left"</li>
    <li><i class="unattended"></i>"Power ends if nobody acts"</li>
  </ul>
}
