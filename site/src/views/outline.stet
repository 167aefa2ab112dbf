// What plugs into what, with each item's part in the blackout drawn beside it.
import icons { Icon }
import extra/tree_view
import extra/tree_view/movable { Movable }
import extra/viewers/trees
import ../commands { Command, run }
import ../document
import ../rules/power { Time }
import ../rules/readings
import ../words { span }
import ./outline_row { Row }
import ./scale { Scale }
import ./timeline { Axis, Legend }

const zooms: List<Time> = [360, 1800, 7200]

pub view Outline() {
  var zoom: Time? = none
  live scale = Scale.fitting(@zoom else readings.finish(document.plan))
  live content = trees.from_records(
    document.ship.items,
    item => trees.Item {
      id: item.id,
      label: item.name,
      is_branch: not item.is_machine(),
      starts_open: true,
    },
    item => item.parent,
  )
  live tree = tree_view.tree(
    @content,
    selected: document.selected_id,
    selects_branches: true,
    on.select: document.select(value),
  )

  <section class="outline" aria-label="Outline and timeline">
    <Toolbar zoom={edit @zoom}/>
    <div class="outline-head">
      <span>"Ship's mains"</span>
      <span class="figures"><span>"Load"</span><span>"Stop at"</span><Axis scale={@scale}/></span>
    </div>
    if document.ship.items.is_empty() {
      <p class="empty outline-rows">
        "Nothing is plugged in yet. Add a battery, and then the machines that it carries."
      </p>
    } else {
      <Movable
        tree={@tree}
        label="What plugs into what"
        class="outline-rows"
        on.move={document.move(value)}
      >
        view text(row) { <Row plan={document.plan} id={row.id} scale={@scale}/> }
      </Movable>
    }
    <Legend/>
  </section>
}

view Toolbar(edit zoom: Time?) {
  <div class="toolbar">
    <AddButton command={:add_battery} noun="Battery"/>
    <AddButton command={:add_strip} noun="Strip"/>
    <AddButton command={:add_machine} noun="Machine"/>
    <span class="hint wide-only">"Click a row to edit it, or drag it to another outlet."</span>
    <select aria-label="Timeline shows" value={edit @zoom}>
      <option value="">"The whole plan"</option>
      for time in zooms { <option value="{time}">"The first {span(time)}"</option> }
    </select>
  </div>
}

view AddButton(command: Command, noun: Str) {
  <button class="small" aria-label={command.label} on.click={run(command)}>
    <Icon name={icons.plus}/>{noun}
  </button>
}
