// Blackout Card works out when each machine on a research ship must shut down if the mains fail.
import icons { Icon }
import widgets/shortcuts
import widgets/tabs
import widgets/toasts
import widgets/tooltips
import ./commands { CommandButton }
import ./document
import ./sections { Section }
import ./views/card { Card }
import ./views/drill { Drill }
import ./views/findings_list { Verdict }
import ./views/trades { Trades }
import ./views/workbench { Workbench }

view Page() {
  var keys = shortcuts.Listener()

  <div
    class="app"
    on.keydown={
      if @keys.press(event, commands.available) is some(command) { commands.run(command) }
    }
  >
    <header class="masthead dark">
      <Icon name={icons.ship} class="logo"/>
      <hgroup><h1>"Blackout Card"</h1><p>{document.ship.name}</p></hgroup>
      <tabs.Tabs
        id="sections"
        aria-label="Sections"
        items={Section.all}
        selected={sections.current}
        on.select={sections.show(value)}
      >
        view label(section) { {section.label} }
      </tabs.Tabs>
      <div class="tools">
        <CommandButton command={:undo} icon={icons.undo_2}/>
        <CommandButton command={:redo} icon={icons.redo_2}/>
      </div>
    </header>
    <Verdict/>
    <main>
      <tabs.Panel id="sections">
        match sections.current {
          :outline => <Workbench/>
          :shedding => <Trades/>
          :card => <Card/>
          :drill => <Drill/>
        }
      </tabs.Panel>
    </main>
    <toasts.ToastList/>
    <tooltips.Tooltips/>
  </div>
}
