// Blackout Card works out when each machine on a research ship must shut down if the mains fail.
import icons { Icon }
import widgets/toasts
import widgets/tooltips
import ./document
import ./views/findings_list { Verdict }
import ./views/workbench { Workbench }

view Page() {
  <div class="app">
    <header class="masthead dark">
      <Icon name={icons.ship} class="logo"/>
      <hgroup><h1>"Blackout Card"</h1><p>{document.ship.name}</p></hgroup>
    </header>
    <Verdict/>
    <main><Workbench/></main>
    <toasts.ToastList/>
    <tooltips.Tooltips/>
  </div>
}
