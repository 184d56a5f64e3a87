// The dialogs for correcting the record once the stopwatch has been stopped.
import widgets/dialog
import ../drill { Complication, Step }
import ../record { Mark, Time }
import ../session { Session }
import ../words

type TypedSeconds = Decimal(1)

pub view MarkDialog(session: Session, step: Step, on.mark: Mark?, on.close) {
  <TimeDialog
    title="{session.name_at(step.station)}: {step.title}"
    label="Done at"
    time={session.record.done_at(step.id)}
    length={session.record.length}
    on.save={on.mark(:done(value))}
    on.close={on.close()}
  >
    <button type="button" on.click={on.mark(:missed)}>"Not done"</button>
    <button type="button" on.click={on.mark(:unseen)}>"Unseen"</button>
  </TimeDialog>
}

pub view CallDialog(session: Session, complication: Complication, on.call: Time?, on.close) {
  <TimeDialog
    title={complication.name}
    label="Announced at"
    time={session.record.calls.get(complication.id)}
    length={session.record.length}
    on.save={on.call(value)}
    on.close={on.close()}
  >
    <button type="button" on.click={on.call(none)}>"Not announced"</button>
  </TimeDialog>
}

// The children are the answers other than a time.
view TimeDialog(
  title: Str,
  label: Str,
  time: Time?,
  length: Time,
  on.save: Time,
  on.close,
  children: view(),
) {
  var typed: TypedSeconds? = time.map(at => TypedSeconds.units(at))
  var is_refused = false

  fn save() {
    if @typed is some(entered) and Time.of(entered.units) is some(at) and at <= length {
      on.save(at)
    } else {
      @is_refused = true
    }
  }

  <dialog.Dialog aria-label={title} on.close={on.close()}>
    <h2>{title}</h2>
    <form on.submit={save()}>
      <label>
        "{label} (seconds)"
        <input inputmode="decimal" autocomplete="off" value={edit @typed}/>
      </label>
      if @is_refused {
        <p class="alert danger" role="alert">
          "Give a time from 0 to {words.seconds(length)}, when the clock was stopped."
        </p>
      }
      <footer>
        children()
        <button type="button" class="ghost end" on.click={on.close()}>"Cancel"</button>
        <button class="primary">"Save time"</button>
      </footer>
    </form>
  </dialog.Dialog>
}
