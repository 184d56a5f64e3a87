// The assessments that are saved in this browser. Every change is saved as it's made.
import page
import storage
import ../samples
import ../session { Session }

const example_id = "example"

// Counts the times that another tab has changed an assessment.
pub var outside_changes = 0

live store = storage.records<Session>("sessions", on.outside_change: @outside_changes += 1)

pub live sessions = @store.all
pub live is_loading = @store.is_loading

// Returns the new session's id.
pub fn add(session: Session) -> Text {
  id = page.uuid()
  @store.set(id, session)
  id
}

// Adds the example unless it's there already, and returns its id.
pub fn add_example() -> Text {
  if not @sessions.has(example_id) { @store.set(example_id, samples.example(Clock.now())) }
  example_id
}

pub fn remove(id: Str) -> Session? {
  removed = copy (try @sessions.get(id))
  @store.remove(id)
  removed
}

pub fn put_back(id: Str, session: Session) { @store.set(id, session) }

pub fn change(id: Str, make_change: fn(edit Session)) {
  @store.change(id, session => make_change(edit session))
}
