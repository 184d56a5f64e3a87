// The dialogs for correcting the record once the stopwatch has been stopped.
import widgets/dialog
import ../close_calls { finding }
import ../debrief { mistake_text }
import ../drill { Complication, Step }
import ../record { Mark, Ruling, Time, max_time }
import ../session { Session }
import ../words

type TypedSeconds = Decimal(1)

pub view MarkDialog(session: Session, step: Step, on.mark: Mark?, on.rule: Ruling, on.close) {
  <TimeDialog
    title="{session.name_at(step.station)}: {step.title}"
    label="Done at"
    time={session.record.done_at(step.id)}
    latest={session.record.length}
    refusal={not_after_the_stop(session)}
    on.save={on.mark(:done(value))}
    on.close={on.close()}
  >
    view lead() {
      <Rulings session={session} step={step} on.rule={on.rule(value)}/>
    }
    <button type="button" on.click={on.mark(:missed)}>"Not done"</button>
    <button type="button" on.click={on.mark(:unseen)}>"Unseen"</button>
  </TimeDialog>
}

view Rulings(session: Session, step: Step, on.rule: Ruling) {
  close = finding(session.drill, session.record, step).close_call else return

  <div class="close-call" role="group" aria-label="Close call">
    <h3>"Close call"</h3>
    <p>{mistake_text(session, step, close.mistake)}</p>
    <div class="rulings">
      for ruling in Ruling.all {
        <button
          type="button"
          aria-pressed={session.record.rulings.get(step.id) == ruling}
          on.click={on.rule(ruling)}
        >
          {ruling.label}
        </button>
      }
    </div>
  </div>
}

pub view CallDialog(session: Session, complication: Complication, on.call: Time?, on.close) {
  <TimeDialog
    title={complication.name}
    label="Announced at"
    time={session.record.calls.get(complication.id)}
    latest={session.record.length}
    refusal={not_after_the_stop(session)}
    on.save={on.call(value)}
    on.close={on.close()}
  >
    <button type="button" on.click={on.call(none)}>"Not announced"</button>
  </TimeDialog>
}

fn not_after_the_stop(session: Session) -> Text {
  "Give a time from 0 to {words.seconds(session.record.length)}, when the clock was stopped."
}

pub view StopDialog(session: Session, on.save: Time, on.close) {
  earliest = session.record.last_event()

  <TimeDialog
    title="Correct the stop"
    label="Stopped at"
    time={session.stopped_at()}
    earliest={earliest}
    latest={max_time}
    refusal="Give a time from {words.tenths(earliest)} to {words.seconds(max_time)}."
    on.save={on.save(value)}
    on.close={on.close()}
  />
}

// The children are the answers other than a time, and `lead` goes above them all.
view TimeDialog(
  title: Str,
  label: Str,
  time: Time?,
  earliest: Time = 0,
  latest: Time,
  refusal: Str,
  on.save: Time,
  on.close,
  children: view() = view() {},
  lead: view() = view() {},
) {
  var typed: TypedSeconds? = time.map(at => TypedSeconds.units(at))
  var is_refused = false

  fn save() {
    if @typed is some(entered) and Time.of(entered.units) is some(at) and earliest <= at <= latest {
      on.save(at)
    } else {
      @is_refused = true
    }
  }

  <dialog.Dialog aria-label={title} on.close={on.close()}>
    <h2>{title}</h2>
    lead()
    <form on.submit={save()}>
      <label>
        "{label} (seconds)"
        <input inputmode="decimal" autocomplete="off" autofocus value={edit @typed}/>
      </label>
      if @is_refused {
        <p class="alert danger" role="alert">{refusal}</p>
      }
      <footer>
        children()
        <button type="button" class="ghost end" on.click={on.close()}>"Cancel"</button>
        <button class="primary">"Save time"</button>
      </footer>
    </form>
  </dialog.Dialog>
}
