// The assessments that are saved in this browser. Each of the assessor's changes is saved as it's
// made. Nothing else may be, since a tab that has been asleep wakes with an old copy.
import page
import storage
import ../samples
import ../session { Session }

const example_id = "example"

// Counts the times that another tab has changed an assessment.
pub var outside_changes = 0

live store = storage.records<Session>("sessions", on.outside_change: @outside_changes += 1)

pub live is_loading = @store.is_loading

// A stopwatch that's forgotten stops by itself after an hour. That isn't the assessor's change, so
// it's only shown as stopped here, until `change` saves the stop along with her next one.
pub live sessions = {
  var all = copy @store.all
  forgotten = all.keys().filter(id => all[id].is_forgotten(@shown_as_of))
  for id in forgotten { all[id].stop(@shown_as_of) }

  all
}

// Moving this on redraws every screen, so the task does that only when it could stop a stopwatch.
var shown_as_of = Clock.now()

task watch_for_forgotten {
  restart on @store.all

  @shown_as_of = Clock.now()
  while @sessions.any((_, session) => session.is_running()) {
    await sleep(100ms)
    now = Clock.now()
    if @sessions.any((_, session) => session.is_forgotten(now)) { @shown_as_of = now }
  }
}

// Returns the new session's id.
pub fn add(session: Session) -> Text {
  id = page.uuid()
  @store.set(id, session)
  id
}

// Adds the example unless it's there already, and returns its id.
pub fn add_example() -> Text {
  await until not @is_loading
  if not @sessions.has(example_id) { @store.set(example_id, samples.example(Clock.now())) }
  example_id
}

pub fn remove(id: Str) -> Session? {
  removed = copy (try @sessions.get(id))
  @store.remove(id)
  removed
}

pub fn put_back(id: Str, session: Session) { @store.set(id, session) }

pub fn change(id: Str, make_change: fn(edit Session)) {
  @store.change(id, session => {
    now = Clock.now()
    if session.is_forgotten(now) { session.stop(now) }
    make_change(edit session)
  })
}
