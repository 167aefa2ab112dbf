import widgets/dialog { Dialog }
import widgets/shortcuts
import ../commands { Command }

pub view Help(on.close) {
  <Dialog class="help" aria-label="Help" on.close={on.close()}>
    <h2 tabindex="-1" autofocus>"How the card is worked out"</h2>
    <ul>
      <li>
        "A machine stops only after every machine that needs it, directly or through others, is off. A machine is off when its shutdown finishes or its power ends, at its “Cut at” time on the card, whichever comes first."
      </li>
      <li>
        "A load draws from one battery at a time. A battery that's plugged into another keeps its charge until that one is empty."
      </li>
      <li>
        "Machines with a set time are served first. Those that are kept as long as possible share what's left, and those that are shed go as soon as they can."
      </li>
      <li>
        "If a machine is short of time, all that could help it is stopped at once. If that isn't enough, it's named. A battery is never drained on purpose to be rid of it sooner."
      </li>
      <li>
        "With people on watch, each step keeps one of them busy for its hands-on time, so any machine may have to wait. The card is as safe as rushing to the most urgent machine first, but another order might save more."
      </li>
      <li>
        "Loads are taken to be steady, and batteries to start full. A plan looks 24 hours ahead, and is only as good as your figures, so test it in port."
      </li>
    </ul>
    <h2>"Keys"</h2>
    <p>"In the outline, Alt and Shift with an arrow moves a row."</p>
    <shortcuts.Sheet commands={Command.all.map(commands.as_shortcut)}/>
    <button on.click={on.close()}>"Close"</button>
  </Dialog>
}
