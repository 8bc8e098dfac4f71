// Saving a job as a file, to keep it or to pass it on, and opening one.
import browser
import json
import widgets/toasts
import ../rules/plan { Plan }
import ./editor
import ./job

// The largest route takes about a hundredth of this, so anything larger is some other kind of file.
const largest_file = 1_000_000

pub fn download() {
  Files.download(File([json.encode(job.saved)], "{job.saved.title()}.conduit.json"))
}

pub action open(file: File) {
  queue if running

  text = if Files.size(file) <= largest_file { await Files.read_text(file) } else { none }
  plan = json.try_decode<Plan>(text else "")
    else return toasts.show("That file isn't a job that this page saved.", kind: :error)
  editor.open(plan)
}
