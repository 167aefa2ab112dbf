// The outline, with a panel beside it. On a narrow screen, an item's details open over it instead.
import extra/panes { Pane, Panes }
import widgets/dialog { Sheet }
import ../document
import ../entry
import ./inspector { Inspector }
import ./outline { Outline }
import ./overview { Overview }

const narrow_screen = "(max-width: 900px)"

const layout = [
  Pane { label: "Outline", least: 560 },
  Pane { label: "Details", size: 380, least: 320 },
]

pub view Workbench() {
  var is_narrow = Window.matches_media(narrow_screen)

  task follow_width {
    loop {
      await Window.wait_for(["resize"])
      if Window.matches_media(narrow_screen) == @is_narrow { continue }
      await entry.finish()
      @is_narrow = Window.matches_media(narrow_screen)
    }
  }

  if @is_narrow { <Stacked/> } else { <SideBySide/> }
}

view SideBySide() {
  <Panes panes={layout}>
    view pane(index) {
      if index == 0 {
        <Outline/>
      } else if document.selected is some(at) {
        <Inspector key={document.ship.items[at].id} at={at}/>
      } else {
        <Overview/>
      }
    }
  </Panes>
}

view Stacked() {
  <Outline/>
  <Overview/>
  if document.selected is some(at) {
    <Sheet
      side={:bottom}
      class="details-sheet"
      aria-label="Details"
      on.close={document.select(none)}
    >
      <Inspector key={document.ship.items[at].id} at={at}/>
    </Sheet>
  }
}
