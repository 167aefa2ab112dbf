// The findings, in words.
import ./rules/findings { Finding, Severity }
import ./rules/plan { Plan }
import ./rules/readings
import ./words { clock, listed, span }

pub fn names(plan: Plan, items: [Size]) -> Text { listed(items.map(at => plan.item(at).name)) }

pub fn headline(plan: Plan, finding: Finding) -> Text {
  name = plan.item(finding.subject).name
  match finding.trouble {
    :cut_off => "{name} can't stop cleanly"
    :strands => "{name} dies while it's still needed"
    :overloaded => "{name} is overloaded"
    :tight => "{name} only just makes it"
    :outlived => "{name} would be outlived"
    :dropped => "{name} simply goes dark"
  }
}

pub fn detail(plan: Plan, finding: Finding) -> Text {
  at = finding.subject
  (off, end) = (plan.off(at), plan.ends[at])
  match finding.trouble {
    :cut_off => "Its power ends at {clock(end)}, but it can't be off before {clock(off)}. That's {span(off - end)} short, even if everything stops at once."
    :strands => "Its power ends at {clock(end)}, with {names(plan, findings.stranded(plan, at))} still running."
    :overloaded => "It would have to carry {findings.first_load(plan, at).with_commas()} W, which is over its rating, so it trips at {clock(end)}."
    :tight => "It's off at {clock(off)}, but only by using the safety margin. Weaker batteries would end its power at {clock(plan.weak_ends[at])}."
    :outlived => "If nobody acts, it dies at {clock(plan.unattended_ends[at])}, ahead of {outlivers(plan, at)}. Following the card prevents that."
    :dropped => "Its power ends at {clock(end)}, before its turn. It needs no shutdown."
  }
}

fn outlivers(plan: Plan, support: Size) -> Text {
  listed(
    findings.outliving(plan, support)
      .map(at => "{plan.item(at).name} at {clock(plan.unattended_ends[at])}")
  )
}

pub data Verdict { severity: Severity, sentence: Text }

// The one sentence that sums up a plan. It names every machine that can't stop cleanly.
pub fn verdict(plan: Plan, found: [Finding]) -> Verdict {
  if readings.machines(plan).is_empty() {
    return Verdict { severity: :note, sentence: "There are no machines to shut down yet." }
  }

  worst = found.first()?.trouble
  subjects = names(plan, found.filter(it => it.trouble == worst).map(it => it.subject))
  match worst {
    some(:cut_off) => Verdict {
      severity: :danger,
      sentence: "{subjects} can't stop cleanly before the power ends.",
    }
    some(:strands) => Verdict {
      severity: :danger,
      sentence: "{subjects} will lose power while still needed.",
    }
    some(:overloaded) => Verdict {
      severity: :danger,
      sentence: "{subjects} will trip from overload.",
    }
    some(:tight) => Verdict {
      severity: :warning,
      sentence: "{subjects} will stop cleanly only by using the safety margin.",
    }
    else => Verdict {
      severity: :note,
      sentence: "Follow the card, and every machine stops cleanly.",
    }
  }
}
