// Drills as files, for passing to another assessor or another device.
import icons { Icon }
import json
import uploads
import widgets/toasts
import ../drill { Drill }
import ./library

// This is far more than any real drill needs, and keeps a wrong file from freezing the page.
const max_file_bytes = 200_000

pub fn download(plan: Drill) {
  Files.download(
    Files.from_bytes("{plan.name}.json", "application/json", json.pretty(json.encode(plan)))
  )
}

action import_file(file: File) {
  queue if running

  text = if Files.size(file) <= max_file_bytes { await Files.read_text(file) } else { none }
  plan = json.decode_strict<Drill>(text else "") catch problem {
    detail = if text is none { "" } else { " ({problem})" }
    toasts.show("{Files.name(file)} isn't a drill{detail}.", kind: :error, duration: 15s)
    return
  }

  _ = library.add(plan)
  toasts.show("Imported “{plan.name}”.", kind: :success)
}

pub view ImportButton() {
  <uploads.FileButton
    accept=".json,application/json"
    on.files={for file in value { import_file(file) }}
  >
    <Icon name={icons.upload}/>"Import"
  </uploads.FileButton>
}
