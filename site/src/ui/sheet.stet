// The tap sheet, which fills the window while a drill is being watched.
import icons { Icon }
import extra/undo
import widgets/shortcuts
import widgets/tooltips
import ../drill
import ../record { Record, Time, max_time, tenths_a_second }
import ../session { Session }
import ../words
import ./archive
import ./call_bar { CallBar }
import ./frame { NotFound }
import ./lane { CriticalMark, Lane }

const undo_key = shortcuts.Command { id: "undo", label: "Undo", keys: "mod+z" }

view SheetScreen(id: Text) at "/sheet/{id}" {
  if archive.sessions.get(id) is some(found) {
    <Sheet id={id} session={found}/>
  } else if not archive.is_loading {
    <NotFound what="assessment"/>
  }
}

view Sheet(id: Text, session: Session) {
  var now = Clock.now()
  var history = undo.History<Record>.new()
  var keys = shortcuts.Listener()
  live shown = session.as_of(@now)

  task tick {
    run while session.is_running()

    loop {
      @now = Clock.now()
      if @shown.record.length == max_time { stop() }
      await sleep(100ms)
    }
  }

  fn start() {
    @now = Clock.now()
    archive.change(id, it => it.start(Clock.now()))
  }

  fn stop() { archive.change(id, it => it.stop(Clock.now())) }

  // Makes a change to the marks or the calls, as one step for Undo.
  fn note(make_change: fn(edit Session)) {
    before = copy (archive.sessions.get(id) else return).record
    archive.change(id, it => make_change(edit it))
    after = (archive.sessions.get(id) else return).record
    if after.marks != before.marks or after.calls != before.calls { @history.record(before) }
  }

  fn undo_last() {
    archive.change(id, it => {
      var earlier = copy it.record
      if @history.undo(edit earlier) { it.restore(earlier) }
    })
  }

  // What another tab has recorded isn't this one's to undo.
  task forget_history {
    restart on archive.outside_changes

    @history.clear()
  }

  <title>"Tap sheet: {session.drill.name}"</title>
  <main class="sheet" on.keydown={if @keys.press(event, [undo_key]) is not none { undo_last() }}>
    <header class="dark">
      <div class="heading">
        <a class="button ghost icon" href="/" aria-label="Assessments">
          <Icon name={icons.arrow_left}/>
        </a>
        <h1>{session.drill.name}</h1>
      </div>
      <Stopwatch elapsed={@shown.record.length} limit={session.drill.limit}/>
      <div class="controls">
        <button aria-label="Undo" disabled={not @history.can_undo()} on.click={undo_last()}>
          <Icon name={icons.undo_2}/><span class="wide-only">"Undo"</span>
        </button>
        match session.stopwatch {
          :ready => <button class="go" on.click={start()}>
            <Icon name={icons.play}/>"Start drill"
          </button>
          :running(_) => <button class="halt" on.click={stop()}>
            <Icon name={icons.square}/>"Stop"
          </button>
          :stopped => <button on.click={start()}><Icon name={icons.play}/>"Resume"</button>
        }
      </div>
    </header>
    <p class="hint">
      <span>
        "Tap each action as it happens. Tap "
        <Icon name={icons.eye_off} aria-label="the crossed eye"/>
        " if you couldn't see."<CriticalMark/>" is critical."
      </span>
    </p>
    <div class="lanes">
      for station in session.drill.stations {
        <Lane
          session={@shown}
          station={station}
          on.tap={note(it => it.tap(value, Clock.now()))}
          on.mark={note(it => it.record.set_mark(value.0, value.1))}
        />
      }
    </div>
    <CallBar session={session} on.call={note(it => it.call(value, Clock.now()))}/>
    <tooltips.Tooltips/>
  </main>
}

view Stopwatch(elapsed: Time, limit: drill.Seconds) {
  allowed = limit * tenths_a_second

  <div class="stopwatch" class.over={elapsed > allowed}>
    <p role="timer"><b>{words.tenths(elapsed)}</b>" of {limit} s"</p>
    <div class="gauge" style.width="{min(100.0, F64(elapsed) * 100.0 / F64(allowed))}%"></div>
  </div>
}
