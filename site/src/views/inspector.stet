// The selected item's details. Each field takes effect when it's left, or on Enter.
import icons
import extra/viewers/nesting { Move }
import ../commands { CommandButton }
import ../document
import ../explain
import ../rules/edits
import ../rules/ship { Battery, Item }
import ./findings_list { FindingsList }
import ./item_icon { ItemIcon }
import ./machine_fields { MachineFields }

pub view Inspector(at: Size) {
  item = document.ship.items.get(at) else return

  <aside class="panel" aria-label="Selected item">
    <header>
      <ItemIcon item={item}/>
      <h2>{item.name}</h2>
      <CommandButton command={:duplicate} icon={icons.copy_icon}/>
      <CommandButton command={:remove} icon={icons.trash_2}/>
      <CommandButton command={:deselect} icon={icons.x}/>
    </header>
    <div class="pair">
      <label>
        "Name"
        <input
          id="item-name"
          value={item.name}
          on.change={
            if not value.is_blank() { document.change_item(item.id, it => it.name = value.trim()) }
          }
        />
      </label>
      <OutletField at={at} item={item}/>
    </div>
    match item.kind {
      :battery(battery) => <BatteryFields id={item.id} battery={battery}/>
      :machine(machine) => <MachineFields at={at} id={item.id} machine={machine}/>
      :strip => {}
    }
    <p class="story">{explain.story(document.plan, at)}</p>
    <FindingsList found={document.found.filter(finding => finding.concerns(document.plan, at))}/>
  </aside>
}

view OutletField(at: Size, item: Item) {
  network = document.plan.network

  <label>
    "Plugged into"
    <select
      value={item.parent}
      on.change={document.move(Move { id: item.id, parent: value, before: none })}
    >
      <option value="">"Ship's mains"</option>
      for outlet in edits.possible_outlets(network, at).map(it => network.items[it]) {
        <option value={outlet.id}>{outlet.name}</option>
      }
    </select>
  </label>
}

view BatteryFields(id: Str, battery: Battery) {
  fn change(make_change: fn(edit Battery)) {
    document.change_item(id, item => if edit item.kind is :battery(it) { make_change(edit it) })
  }

  <div class="pair">
    <label>
      "Capacity (Wh)"
      <input
        inputmode="numeric"
        value={battery.watt_hours}
        on.change={change(it => it.watt_hours = value)}
      />
    </label>
    <label>
      "Usable (%)"
      <input
        inputmode="numeric"
        value={battery.usable_percent}
        on.change={change(it => it.usable_percent = value)}
      />
    </label>
    <label>
      "Rated output (W)"
      <input
        inputmode="numeric"
        value={battery.max_watts}
        on.change={change(it => it.max_watts = value)}
      />
    </label>
    <label>
      "Own draw (W)"
      <input
        inputmode="numeric"
        value={battery.own_watts}
        on.change={change(it => it.own_watts = value)}
      />
    </label>
  </div>
  <p class="hint">
    "Capacity is the cells' volts times their amp-hours. The usable part is what age, cold and the inverter leave of that, and is best found by a timed test."
  </p>
}
