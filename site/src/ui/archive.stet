// The assessments that are saved in this browser. Each of the assessor's changes is saved as it's
// made. Nothing else may be, since a tab that has been asleep wakes with an old copy.
import page
import storage
import ../samples
import ../session { Session }

const example_id = "example"

// Counts the times that another tab has changed an assessment.
pub var outside_changes = 0

// A recent time, which moves on only when that could stop a stopwatch.
var checked = Clock.now()

live store = storage.records<Session>("sessions", on.outside_change: @outside_changes += 1)

// A forgotten stopwatch is stopped here, though it's still saved as running.
pub live sessions = with_forgotten_stopped(@store.all, @checked)
pub live is_loading = @store.is_loading

fn with_forgotten_stopped(take all: Map<Text, Session>, now: Moment) -> Map<Text, Session> {
  for id in all.keys().filter(key => all[key].is_forgotten(now)) { all[id].stop(now) }

  all
}

task watch_the_hour {
  restart on @store.all

  @checked = Clock.now()
  while @sessions.any((_, session) => session.is_running()) {
    await sleep(100ms)
    now = Clock.now()
    if @sessions.any((_, session) => session.is_forgotten(now)) { @checked = now }
  }
}

// Returns the new session's id.
pub fn add(session: Session) -> Text {
  id = page.uuid()
  @store.set(id, session)
  id
}

// Adds the example unless it's there already, and returns its id.
pub fn add_example() -> Text {
  await until not @is_loading
  if not @sessions.has(example_id) { @store.set(example_id, samples.example(Clock.now())) }
  example_id
}

pub fn remove(id: Str) -> Session? {
  removed = copy (try @sessions.get(id))
  @store.remove(id)
  removed
}

pub fn put_back(id: Str, session: Session) { @store.set(id, session) }

pub fn change(id: Str, make_change: fn(edit Session)) {
  @store.change(id, session => {
    session.stop_if_forgotten(Clock.now())
    make_change(edit session)
  })
}
