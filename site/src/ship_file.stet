// Opening and downloading an outline, and starting another.
import browser
import json
import widgets/dialog
import widgets/toasts
import ./document
import ./entry
import ./example
import ./explain
import ./rules/network { Network }
import ./rules/ship { Ship }
import ./stopwatch

pub action download() {
  queue if running

  await entry.finish()
  Files.download(
    File([json.pretty(json.encode(document.ship))], "{document.ship.name} power outline.json")
  )
}

pub action open(file: File) {
  queue if running

  text = await Files.read_text(file) else return refuse("It isn't text.")
  opened = json.decode<Ship>(text) catch problem {
    return refuse("It isn't an outline ({problem}).")
  }

  _ = Network.of(opened.items) catch flaw { return refuse(explain.refusal(flaw)) }
  start_with(opened)
}

fn refuse(reason: Str) {
  toasts.show("That file wasn't opened. {reason}", kind: :error, duration: 15s)
}

// Undo doesn't outlast a reload, so this asks before it replaces someone's own work.
pub action start_with(other: Ship) {
  skip if running

  if not document.ship.items.is_empty() and document.ship != example.ship() {
    detail = "Download it first if you want to keep a copy."
    is_sure = await dialog.confirm(
      "Replace the outline of {document.ship.name}?",
      detail: detail,
      accept: "Replace",
      is_destructive: true,
    )
    if not is_sure { return }
  }

  document.replace_with(other)
  stopwatch.reset()
}
