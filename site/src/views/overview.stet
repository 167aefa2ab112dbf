// What's beside the outline while nothing is selected.
import ../document
import ./findings_list { FindingsList, Headline }

pub view Overview() {
  <aside class="panel" aria-label="Findings">
    <h2>"Findings"</h2>
    if document.found.is_empty() {
      <p class="muted">"Nothing is cut off, and nothing outlives what it needs."</p>
    }
    <FindingsList found={document.found}>
      view title(finding) {
        <button class="link" on.click={document.select(document.plan.item(finding.subject).id)}>
          <Headline finding={finding}/>
        </button>
      }
    </FindingsList>
  </aside>
}
