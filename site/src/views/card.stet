// The timed shutdown card, to print and hang beside the rack.
import fields
import icons { Icon }
import locale
import extra/data_table { Query, column }
import ../document
import ../explain
import ../rules/network { max_items }
import ../rules/plan { Plan }
import ../rules/roster { Person }
import ../rules/ship { Item }
import ../rules/steps
import ../words { clock }
import ./findings_list { FindingsList }
import ../rules/readings

data Step { at: Int }
Step is fields.Fields

// The ids of the machines that are ticked off, which are kept while another tab is showing.
var ticked = Set<Text>()

// The person whose card was asked for, who may since have left the crew.
var chosen: Person? = none

// A changed outline makes a new card, on which nothing has been done yet.
task clear_ticks {
  restart on document.ship

  @ticked.clear()
}

pub view Card() {
  var today = locale.local_date(Clock.now())

  // Whose card is showing, or none for the whole card.
  live person = if @chosen is some(it) and it <= (document.plan.crew else 0) { it } else { none }
  live order = match @person {
    some(it) => steps.of_person(document.plan, it)
    none => steps.in_card_order(document.plan)
  }

  live lines = @order.map(at => Step { at })
  live columns = [
    column("start", "Start at", has_data: false),
    column("who", "Who", has_data: false),
    column("name", "Shut down", cell_class: "wrap card-top", has_data: false),
    column("after", "Once these are off", cell_class: "wrap", has_data: false),
    column("outlet", "Plugged into", cell_class: "wrap", has_data: false),
    column("off", "Off by", has_data: false),
    column("done", "Done", cell_class: "card-top", has_data: false),
  ].filter(it => it.field != "who" or document.plan.crew is not none)
  live table =
    data_table.table(@lines, step => "{step.at}", @columns, Query { page_size: max_items })

  ship = document.ship

  <article class="sheet shutdown-card">
    <header>
      <hgroup>
        <h2>
          "Blackout shutdown card"
          if @person is some(person) { " for Person {person}" }
        </h2>
        <p>
          "{ship.name} · {ship.margin_percent}% safety margin"
          if ship.crew is some(crew) { " · {crew.with_noun("person", "people")} on watch" }
          if ship.has_whole_minutes { " · whole minutes" }
          if @today is some(day) { " · {locale.date(day)}" }
        </p>
      </hgroup>
      <div class="row card-tools">
        if ship.crew is some(crew) {
          <select aria-label="Card to show" value={@person} on.change={@chosen = value}>
            <option value="">"Whole card"</option>
            for number in 1..=crew { <option value="{number}">"Person {number}"</option> }
          </select>
        }
        <button class="primary" on.click={Window.print()}>
          <Icon name={icons.printer}/>"Print"
        </button>
      </div>
    </header>
    <p class="advice">
      "Start a stopwatch when the mains fail, and work down the list. Early is safe if you keep the order, and wait for the machines under “Once these are off”"
      if ship.crew is not none { ", whoever has them" }
      ". Late isn't, since each time counts on the steps before it."
    </p>
    if readings.counts_on_a_cut(document.plan) {
      <div class="cut-advice">
        <strong>"This card counts a machine as off from its “Cut at” time."</strong>
        <ul>
          <li>"See that it's dark before you stop what it needs."</li>
          <li>"If you start early, the cut may come later."</li>
          <li>"So may the steps that wait for it."</li>
        </ul>
      </div>
    }
    <FindingsList found={document.found.filter(it => it.trouble.is_on_card)}/>
    <data_table.Table
      table={@table}
      label="Shutdown steps"
      empty={
        if @person is some(person) {
          "Person {person} has no steps."
        } else {
          "Add some machines to the outline first."
        }
      }
    >
      view cell(step, field) {
        <Cell plan={document.plan} at={step.at} field={field}/>
      }
    </data_table.Table>
  </article>
}

view Cell(plan: Plan, at: Size, field: Str) {
  :machine(machine) = (plan.network.items.get(at) else return).kind else return

  match field {
    "start" => <span class="step-start">{clock(plan.start(at))}</span>
    "who" => <div>
      <span class="step-who">{explain.person_for(plan, at)}</span>
      if plan.people[at] is none {
        <small class="step-why">{explain.why_nobody(plan, at)}</small>
      }
    </div>
    "name" => <div>
      <strong class="step-name">{plan.item(at).name}</strong><small>{machine.instruction}</small>
    </div>
    "after" => {
      awaited = readings.awaited(plan, at)
      <span class="step-after">
        if awaited.is_empty() { "–" } else { {explain.names_with_people(plan, awaited)} }
      </span>
    }
    "outlet" => <span class="step-outlet">
      if plan.network.parents[at] is some(outlet) {
        {plan.item(outlet).name}
      } else {
        "Ship's mains"
      }
    </span>
    "off" => match readings.ending(plan, at) {
      :clean(time) => <span class="step-off">{clock(time)}</span>
      :cut(time) => <span class="step-off is-danger">"Cut at {clock(time)}"</span>
    }
    else => <Tick item={plan.item(at)}/>
  }
}

view Tick(item: Item) {
  <input
    type="checkbox"
    aria-label="{item.name} is off"
    checked={@ticked.has(item.id)}
    on.change={if checked { @ticked.add(item.id) } else { @ticked.swap_remove(item.id) }}
  />
}
