// What's beside the outline while nothing is selected.
import ../document
import ../entry
import ../example
import ./findings_list { FindingsList, Headline }

pub view Overview() {
  var escapes = 0

  // A field that's taken away saves nothing, and the one in its place has the old entry.
  fn drop_entry() {
    @escapes += 1
    if entry.field_id() is some(id) { Window.focus(id) }
  }

  <aside class="panel" aria-label="Overview" on.keydown.escape={drop_entry()}>
    <h2>"Findings"</h2>
    if document.found.is_empty() {
      <p class="muted">"Nothing is cut off, and nothing outlives what it needs."</p>
    }
    <FindingsList found={document.found}>
      view title(finding) {
        <button class="link" on.click={document.select(document.plan.item(finding.subject).id)}>
          <Headline finding={finding}/>
        </button>
      }
    </FindingsList>
    if document.ship == example.ship() {
      <p class="hint">
        "This is an example ship. Try dragging the ADCP recorder onto the Bench strip, or shedding the Video wall. New outline, at the top, starts your own."
      </p>
    }
    <h2>"This ship"</h2>
    <ShipFields key={@escapes}/>
  </aside>
}

// Each field has an id, by which it gets the focus back after Escape.
view ShipFields() {
  <label>
    "Ship's name"
    <input
      id="ship-name"
      value={document.ship.name}
      on.change={if not value.is_blank() { document.change(it => it.name = value.trim()) }}
    />
  </label>
  <div class="pair">
    <label>
      "Time to react (s)"
      <input
        id="reaction"
        inputmode="numeric"
        value={document.ship.reaction_seconds}
        on.change={document.change(it => it.reaction_seconds = value)}
      />
    </label>
    <label>
      "Safety margin (%)"
      <input
        id="margin"
        inputmode="numeric"
        value={document.ship.margin_percent}
        on.change={document.change(it => it.margin_percent = value)}
      />
    </label>
  </div>
  <p class="hint">
    "Nothing is scheduled before the crew can react, and the card is timed for batteries that hold this much less than they should."
  </p>
  <label>
    "People on watch"
    <input
      id="crew"
      inputmode="numeric"
      placeholder="Enough people"
      value={document.ship.crew}
      on.change={document.change(it => it.crew = value)}
    />
  </label>
  <p class="hint">
    "The card is timed for this many people, from 1 to 8. Leave it blank if there are always enough."
  </p>
  <label>
    <input
      id="whole-minutes"
      type="checkbox"
      checked={document.ship.has_whole_minutes}
      on.change={document.change(it => it.has_whole_minutes = checked)}
    />
    "Whole minutes"
  </label>
  <p class="hint">
    "Starts are rounded down, to be easier to call out. One keeps some seconds if it has to wait for the time to react, another machine or a person."
  </p>
}
