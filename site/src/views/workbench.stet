// The outline, with a panel beside it.
import extra/panes { Pane, Panes }
import ../document
import ./inspector { Inspector }
import ./outline { Outline }
import ./overview { Overview }

const layout = [
  Pane { label: "Outline", least: 560 },
  Pane { label: "Details", size: 380, least: 320 },
]

pub view Workbench() {
  <Panes panes={layout}>
    view pane(index) {
      if index == 0 {
        <Outline/>
      } else if document.selected is some(at) {
        <Inspector key={document.ship.items[at].id} at={at}/>
      } else {
        <Overview/>
      }
    }
  </Panes>
}
