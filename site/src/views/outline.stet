// What plugs into what, with each item's part in the blackout drawn beside it.
import icons { Icon }
import extra/tree_view
import extra/tree_view/movable { Movable }
import extra/viewers/trees
import ../commands { Command, run }
import ../document
import ../explain
import ../rules/plan { Plan }
import ../rules/readings
import ../words { clock }
import ./findings_list { SeverityIcon }
import ./item_icon { ItemIcon }
import ./scale { Scale }
import ./timeline { Axis, Legend, Track }

pub view Outline() {
  live scale = Scale.fitting(readings.finish(document.plan))
  live content = trees.from_records(
    document.ship.items,
    item => trees.Item {
      id: item.id,
      label: item.name,
      is_branch: not item.is_machine(),
      starts_open: true,
    },
    item => item.parent,
  )
  live tree = tree_view.tree(
    @content,
    selected: document.selected_id,
    selects_branches: true,
    on.select: document.select(value),
  )

  <section class="outline" aria-label="Outline and timeline">
    <div class="toolbar">
      for (command, noun) in [
        (Command.add_battery, "Battery"),
        (:add_strip, "Strip"),
        (:add_machine, "Machine"),
      ]
          key noun {
        <button class="small" aria-label={command.label} on.click={run(command)}>
          <Icon name={icons.plus}/>{noun}
        </button>
      }
      <span class="hint wide-only">"Click a row to edit it, or drag it to another outlet."</span>
    </div>
    <div class="outline-head">
      <span>"Ship's mains"</span>
      <span class="figures"><span>"Load"</span><span>"Stop at"</span><Axis scale={@scale}/></span>
    </div>
    if document.ship.items.is_empty() {
      <p class="empty outline-rows">
        "Nothing is plugged in yet. Add a battery, and then the machines that it carries."
      </p>
    } else {
      <Movable
        tree={@tree}
        label="What plugs into what"
        class="outline-rows"
        on.move={document.move(value)}
      >
        view text(row) { <Row plan={document.plan} id={row.id} scale={@scale}/> }
      </Movable>
    }
    <Legend/>
  </section>
}

view Row(plan: Plan, id: Str, scale: Scale) {
  at = plan.network.items.find_where(it => it.id == id) else return
  item = plan.item(at)

  <span class="item" class.is-battery={item.is_battery()}>
    <ItemIcon item={item}/>
    <span class="item-name">{item.name}</span>
    if document.found.first_where(it => it.subject == at) is some(worst) {
      headline = explain.headline(plan, worst)
      <span class="flag" role="img" aria-label={headline} data-tip={headline}>
        <SeverityIcon severity={worst.trouble.severity}/>
      </span>
    }
  </span>
  <span class="figures">
    <span class="watts">"{readings.full_load(plan, at).with_commas()} W"</span>
    <span class="stop-time">
      if item.is_machine() { {clock(plan.start(at))} }
    </span>
    <Track plan={plan} at={at} scale={scale}/>
  </span>
}
