// A table of what shedding each machine would buy for the others.
import fields
import extra/data_table { Query, column }
import ../document
import ../explain
import ../rules/network { max_items }
import ../rules/readings
import ../rules/shedding { Trade }
import ../words { clock, listed, signed_span, span }

data Line { id: Text, name: Text, is_shed: Bool, watts: Int, start: Int, given_up: Int? }

Line is fields.Fields

pub view Trades() {
  var trades = Map<Text, Trade>()
  var is_working = true
  var query = Query { page_size: max_items }

  // Each trade takes a whole plan, so a large ship's are worked out a frame at a time.
  task work_out_trades {
    restart on document.ship

    @is_working = true
    var fresh = Map<Text, Trade>()
    for at in readings.machines(document.plan) {
      fresh[document.plan.item(at).id] = shedding.trade(document.ship, document.plan, at)
      _ = await Window.next_frame()
    }

    (@trades, @is_working) = (fresh, false)
  }

  live lines = readings.machines(document.plan).map(at => line_for(at, @trades))
  live columns = [
    column("name", "Machine"),
    column("is_shed", "Shed", cell_class: "card-top"),
    column("watts", "Load"),
    column("start", "Stop at"),
    column("given_up", "Shedding costs it"),
    column("effects", "What that does for the others", cell_class: "wrap", has_data: false),
  ]
  live table = data_table.table(
    @lines,
    line => line.id,
    @columns,
    @query,
    default_sort: "-watts",
    on.query: @query = value,
  )

  <section class="sheet trades" class.is-working={@is_working}>
    <hgroup>
      <h2>"What's worth shedding?"</h2>
      <p>
        "A machine that's shed stops as soon as nothing needs it, and leaves its share of the battery to the others. Each row plans the whole blackout again with just that one change."
      </p>
    </hgroup>
    <data_table.Table
      table={@table}
      label="Shedding"
      empty="Add some machines to the outline first."
    >
      view cell(line, field) {
        <Cell line={line} field={field} trade={@trades.get(line.id)}/>
      }
    </data_table.Table>
  </section>
}

fn line_for(at: Size, trades: Map<Text, Trade>) -> Line {
  item = document.plan.item(at)
  Line {
    id: item.id,
    name: item.name,
    is_shed: item.is_shed(),
    watts: item.watts(),
    start: document.plan.start(at),
    given_up: trades.get(item.id)?.given_up,
  }
}

// With a crew, a machine that's shed can lose its place, and so stop later than it did.
fn cost(seconds: Int) -> Text {
  if seconds < 0 { signed_span(seconds) } else { span(seconds) }
}

view Cell(line: Line, field: Str, trade: Trade?) {
  match field {
    "name" => <strong>{line.name}</strong>
    "is_shed" => <input
      type="checkbox"
      role="switch"
      aria-label="Shed {line.name}"
      checked={line.is_shed}
      on.change={document.change_machine(line.id, it => it.is_shed = checked)}
    />
    "watts" => "{line.watts.with_commas()} W"
    "start" => <span class="stop-time">{clock(line.start)}</span>
    "given_up" => <span class="cost">
      if trade is some(known) { {cost(known.given_up)} }
    </span>
    else => <div class="effects">
      if trade is some(known) {
        <Effects trade={known}/>
      } else {
        <span class="muted">"Working it out…"</span>
      }
    </div>
  }
}

// Machines that end the same way, or gain the same time, share a line.
view Effects(trade: Trade) {
  if trade.notices.is_empty() and trade.gains.is_empty() { <span class="muted">"Nothing"</span> }
  for change in Set.of(trade.notices.map(notice => notice.change))
      key "{change.fate.name} {change.is_better}" {
    names = trade.notices.filter(it => it.change == change).map(it => it.name)
    <span class="gain" class.is-loss={not change.is_better}>{explain.better_or_worse(change)}</span>
    <span>" Then {listed(names)} {explain.fate(change.fate, names.size > 1)}"</span>
  }
  for seconds in Set.of(trade.gains.map(gain => gain.seconds)) {
    <span class="gain" class.is-loss={seconds < 0}>{signed_span(seconds)}</span>
    <span>" {listed(trade.gains.filter(it => it.seconds == seconds).map(it => it.name))}"</span>
  }
}
