import ../document
import ../explain
import ../rules/plan { Plan }
import ../rules/readings
import ../rules/standing { Effect }
import ../words { clock, signed_span }
import ./findings_list { SeverityIcon }
import ./item_icon { ItemIcon }
import ./scale { Scale }
import ./timeline { Track }

pub view Row(plan: Plan, id: Str, scale: Scale) {
  at = plan.network.items.find_where(it => it.id == id) else return
  item = plan.item(at)

  <span class="item" class.is-battery={item.is_battery()}>
    <ItemIcon item={item}/>
    <span class="item-name">{item.name}</span>
    if document.found.first_where(it => it.concerns(plan, at)) is some(worst) {
      headline = explain.headline(plan, worst)
      <span class="flag" role="img" aria-label={headline} data-tip={headline}>
        <SeverityIcon severity={worst.trouble.severity}/>
      </span>
    }
  </span>
  <span class="figures">
    <span class="watts">"{readings.full_load(plan, at).with_commas()} W"</span>
    <span class="stop-time">
      if item.is_machine() { {clock(plan.start(at))} }
    </span>
    <Track plan={plan} at={at} scale={scale}/>
    <Tags plan={plan} at={at} has_short_bar={plan.off(at) < scale.span * 3 / 5}/>
  </span>
}

// What the latest change did to a machine, and how it's tied to the selected one. These go at
// the end of the track that's farther from its shutdown.
view Tags(plan: Plan, at: Size, has_short_bar: Bool) {
  <span class="tags" class.at-end={has_short_bar}>
    if document.latest_effect(at) is some(effect) { <EffectTag effect={effect}/> }
    if document.selected is some(selected) {
      name = plan.item(selected).name
      if plan.network.reliants[at].has(selected) { <span class="tie">"needed by {name}"</span> }
      if plan.network.reliants[selected].has(at) { <span class="tie">"needs {name}"</span> }
    }
  </span>
}

view EffectTag(effect: Effect) {
  match effect {
    :change(change) => {
      words = explain.tag(change)
      <span class="gain in-words" class.is-loss={not change.is_better} data-tip={words}>
        {words}
      </span>
    }
    :gain(seconds) => if seconds != 0 {
      <span class="gain" class.is-loss={seconds < 0}>{signed_span(seconds)}</span>
    }
  }
}
