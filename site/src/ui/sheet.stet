// The tap sheet, which fills the window while a drill is being watched.
import icons { Icon }
import widgets/shortcuts
import widgets/tooltips
import ../drill { Complication, Step }
import ../record { Record, Time }
import ../session { Session }
import ./archive
import ./call_bar { CallBar }
import ./correction { CallDialog, MarkDialog, StopDialog }
import ./fingers
import ./frame { NotFound }
import ./hint { Hint }
import ./lane { Lane }
import ./stopwatch { Reading, StartStop }

const undo_key = shortcuts.Command { id: "undo", label: "Undo", keys: "mod+z" }
const max_undo_steps = 1000

type Correcting = nothing | mark(Step) | call(Complication) | stop

// One step for Undo. The clock's own running is never one.
type Change =
  | entry(before: Record)  // A mark, a call or a ruling was made, changed or cleared.
  | stop(from: Time, to: Time)

view SheetScreen(id: Text) at "/sheet/{id}" {
  if archive.sessions.get(id) is some(found) {
    <Sheet id={id} session={found}/>
  } else if not archive.is_loading {
    <NotFound what="assessment"/>
  }
}

view Sheet(id: Text, session: Session) {
  var now = Clock.now()
  var history = List<Change>()
  var correcting = Correcting.nothing
  var keys = shortcuts.Listener()
  live shown = session.as_of(@now)

  task tick {
    run while session.is_running()

    loop {
      @now = Clock.now()
      await sleep(100ms)
    }
  }

  fn start() {
    @now = Clock.now()
    archive.change(id, it => it.start(Clock.now()))
  }

  fn stop() { archive.change(id, it => it.stop(Clock.now())) }

  fn tap(step: Step) {
    if session.is_running() {
      make_entry(it => it.tap(step.id, Clock.now()))
    } else {
      @correcting = :mark(step)
    }
  }

  fn announce(complication: Complication) {
    if session.is_running() {
      make_entry(it => it.call(complication.id, Clock.now()))
    } else {
      @correcting = :call(complication)
    }
  }

  // Changes the marks, the calls or the rulings.
  fn make_entry(make_change: fn(edit Session)) {
    @correcting = :nothing
    archive.change(id, it => {
      before = copy it.record
      make_change(edit it)
      if not it.record.has_same_entries(before) { remember(:entry(before)) }
    })
  }

  fn correct_stop(to: Time) {
    @correcting = :nothing
    archive.change(id, it => {
      from = it.stopped_at() else return
      if it.correct_stop(to) and to != from { remember(:stop(from, to)) }
    })
  }

  fn remember(change: Change) {
    if @history.size == max_undo_steps { _ = @history.remove(0) }
    @history.push(change)
  }

  fn undo_last() {
    archive.change(id, it => match @history.pop() {
      some(:entry(before)) => it.restore(before)
      some(:stop(from, to)) => it.restore_stop(from, to)
      none => {}
    })
  }

  // What another tab has recorded isn't this one's to undo.
  task forget_history {
    restart on archive.outside_changes

    @history.clear()
  }

  <title>"Tap sheet: {session.drill.name}"</title>
  <main
    class="sheet"
    on.keydown={if @keys.press(event, [undo_key]) is not none { undo_last() }}
    on.pointerdown={fingers.note_press(event)}
  >
    <header class="dark">
      <div class="heading">
        <a class="button ghost icon" href="/" aria-label="Assessments">
          <Icon name={icons.arrow_left}/>
        </a>
        <h1>{session.drill.name}</h1>
      </div>
      <Reading
        elapsed={session.elapsed(@now)}
        limit={session.drill.limit}
        is_stopped={session.stopwatch is :stopped}
        on.correct={@correcting = :stop}
      />
      <div class="controls">
        <button aria-label="Undo" disabled={@history.is_empty()} on.click={undo_last()}>
          <Icon name={icons.undo_2}/><span class="wide-only">"Undo"</span>
        </button>
        <StartStop stopwatch={session.stopwatch} on.start={start()} on.stop={stop()}/>
        if session.stopwatch is :stopped {
          <a class="button primary" href="/debrief/{id}">"Debrief"</a>
        }
      </div>
    </header>
    <Hint session={session} on.mark_rest={make_entry(it => it.mark_rest(value))}/>
    <div class="lanes">
      for station in session.drill.stations {
        <Lane
          session={@shown}
          station={station}
          on.tap={tap(value)}
          on.mark={make_entry(it => it.set_mark(value.0, value.1))}
        />
      }
    </div>
    <CallBar session={session} on.call={announce(value)}/>
    match @correcting {
      :nothing => {}
      :mark(step) => <MarkDialog
        session={session}
        step={step}
        on.mark={make_entry(it => it.set_mark(step.id, value))}
        on.rule={make_entry(it => it.rule(step, value))}
        on.close={@correcting = :nothing}
      />
      :call(complication) => <CallDialog
        session={session}
        complication={complication}
        on.call={make_entry(it => it.set_call(complication.id, value))}
        on.close={@correcting = :nothing}
      />
      :stop => <StopDialog
        session={session}
        on.save={correct_stop(value)}
        on.close={@correcting = :nothing}
      />
    }
    <tooltips.Tooltips/>
  </main>
}
