import text_search
import widgets/combobox { MultiSelect, Option }
import ../document
import ../rules/readings
import ../rules/ship { Item, Machine, Policy, Role }

const usual_minutes = 10

pub view MachineFields(at: Size, id: Str, machine: Machine) {
  fn change(make_change: fn(edit Machine)) { document.change_machine(id, make_change) }

  <div class="pair">
    <label>
      "Kind"
      <select value={machine.role} on.change={change(it => it.role = value)}>
        for role in Role.all { <option value={role.name}>{role.label}</option> }
      </select>
    </label>
    <label>
      "Load (W)"
      <input inputmode="numeric" value={machine.watts} on.change={change(it => it.watts = value)}/>
    </label>
    <label>
      "Shutdown (s)"
      <input
        inputmode="numeric"
        value={machine.shutdown_seconds}
        on.change={change(it => it.shutdown_seconds = value)}
      />
    </label>
    <label>
      "Hands-on (s)"
      <input
        inputmode="numeric"
        value={machine.hands_on_seconds}
        on.change={change(it => it.hands_on_seconds = value)}
      />
    </label>
  </div>
  <p class="hint">"Hands-on is how long it keeps a person busy, including the walk onward."</p>
  <NeedsField at={at} needs={machine.needs} on.change={change(it => it.needs = value)}/>
  <PolicyField machine={machine} on.change={change(it => it = it.with_policy(value))}/>
  <label>
    "Note for the card"
    <input
      placeholder="How to stop it"
      value={machine.instruction}
      on.change={change(it => it.instruction = value.trim())}
    />
  </label>
}

fn as_option(item: Item) -> Option { Option { value: item.id, label: item.name } }

// Machines that rely on this one aren't offered, since needing one would make a circle.
view NeedsField(at: Size, needs: [Text], on.change: List<Text>) {
  var search = ""
  var escapes = 0

  // The list closes by itself, but only a new field loses its text.
  fn drop_search() {
    if @search.is_empty() { return }
    (@search, @escapes) = ("", @escapes + 1)
    Window.focus("needs")
  }

  plan = document.plan
  offered = readings.machines(plan)
    .filter(other => other != at and not plan.network.reliants[at].has(other))
    .map(other => as_option(plan.item(other)))

  <div class="field">
    <label for="needs">"Needs these machines"</label>
    <MultiSelect
      key={@escapes}
      id="needs"
      placeholder="Add"
      no_options="No other machine fits. Those that rely on this one aren't offered."
      chosen={plan.network.items.filter(item => needs.has(item.id)).map(as_option)}
      options={offered.filter(option => text_search.contains(option.label, @search))}
      on.keydown.escape={drop_search()}
      on.search={@search = value}
      on.change={on.change(value.map(option => option.value))}
    />
  </div>
}

view PolicyField(machine: Machine, on.change: Policy) {
  policy = machine.policy()

  <fieldset class="policy">
    <legend>"In a blackout"</legend>
    <label>
      <input type="radio" name="policy" checked={policy is :keep} on.change={on.change(:keep)}/>
      "Keep it as long as possible"
    </label>
    <div class="row">
      <label>
        <input
          type="radio"
          name="policy"
          checked={policy is :until(_)}
          on.change={on.change(:until(machine.wanted_minutes else usual_minutes))}
        />
        "Keep it for a set time"
      </label>
      if policy is :until(minutes) {
        <input
          aria-label="Minutes to keep it"
          inputmode="numeric"
          value={minutes}
          on.change={on.change(:until(value))}
        />
        "min"
      }
    </div>
    <label>
      <input type="radio" name="policy" checked={policy is :shed} on.change={on.change(:shed)}/>
      "Shed it once nothing needs it"
    </label>
  </fieldset>
}
