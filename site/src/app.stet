// Blackout Card works out when each machine on a research ship must shut down if the mains fail.
import widgets/dialog
import widgets/shortcuts
import widgets/tabs
import widgets/toasts
import widgets/tooltips
import ./commands
import ./document
import ./sections
import ./views/card { Card }
import ./views/drill { Drill }
import ./views/findings_list { Verdict }
import ./views/help { Help }
import ./views/masthead { Masthead }
import ./views/trades { Trades }
import ./views/workbench { Workbench }

view Page() {
  var keys = shortcuts.Listener()

  <div
    class="app"
    on.keydown={
      if @keys.press(event, commands.available) is some(command) { commands.run(command) }
    }
  >
    <Masthead/>
    if document.is_unreadable {
      <p class="verdict is-warning" role="alert">
        "The outline that was saved in this browser couldn't be read, so this is the example."
      </p>
    }
    <Verdict/>
    <main>
      <tabs.Panel id="sections">
        match sections.current {
          :outline => <Workbench/>
          :shedding => <Trades/>
          :card => <Card/>
          :drill => <Drill/>
        }
      </tabs.Panel>
    </main>
    if commands.shows_help { <Help on.close={commands.close_help()}/> }
    <dialog.ConfirmDialog/>
    <toasts.ToastList/>
    <tooltips.Tooltips/>
  </div>
}
