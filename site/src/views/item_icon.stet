import icons { Icon }
import ../rules/ship { Item }

pub view ItemIcon(item: Item) {
  <Icon name={drawing(item)} class="item-icon"/>
}

fn drawing(item: Item) -> icons.Drawing {
  match item.kind {
    :battery(_) => icons.battery_charging
    :strip => icons.plug
    :machine(machine) => match machine.role {
      :computer => icons.computer
      :recorder => icons.cassette_tape
      :network => icons.network
      :storage => icons.database
      :instrument => icons.gauge
      :display => icons.monitor
    }
  }
}
