import icons { Icon }
import ../document
import ../explain
import ../rules/findings { Finding, Severity }

pub view SeverityIcon(severity: Severity) {
  drawing = match severity {
    :danger => icons.octagon_alert
    :warning => icons.triangle_alert
    :note => icons.info
  }

  <Icon name={drawing} class="severity-icon is-{severity.name}"/>
}

pub view Verdict() {
  verdict = explain.verdict(document.plan, document.found)

  <p class="verdict is-{verdict.severity.name}" role="status">
    if verdict.severity == :note {
      <Icon name={icons.circle_check}/>
    } else {
      <SeverityIcon severity={verdict.severity}/>
    }
    {verdict.sentence}
  </p>
}

// `title` draws a finding's headline.
pub view FindingsList(found: [Finding], title: view(Finding) = Headline) {
  <ul class="findings">
    for finding in found key "{finding.trouble.name} {finding.subject}" {
      <li class="is-{finding.trouble.severity.name}">
        <SeverityIcon severity={finding.trouble.severity}/>
        <strong>title(finding)</strong>
        <p>
          {explain.detail(document.plan, finding, rescue: document.rescues.get(finding.subject))}
        </p>
      </li>
    }
  </ul>
}

pub view Headline(finding: Finding) { {explain.headline(document.plan, finding)} }
