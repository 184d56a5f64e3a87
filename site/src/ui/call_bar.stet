// The row of complications that the assessor can announce.
import icons { Icon }
import ../drill { Complication }
import ../session { Session }
import ../words { seconds }
import ./fingers

pub view CallBar(session: Session, on.call: Complication) {
  <div class="calls" role="group" aria-label="Complications">
    for complication in session.drill.complications {
      called = session.record.calls.get(complication.id)
      <button
        class="plain call"
        class.called={called is not none}
        aria-label="Announce {complication.name}"
        disabled={session.stopwatch is :ready}
        on.click={on.call(complication)}
        on.pointerup={
          if session.is_running() and fingers.makes_no_click(event) { on.call(complication) }
        }
      >
        <Icon name={icons.megaphone}/>
        <span>
          <b>
            {complication.name} if called is some(at) { " at {seconds(at)}" }
          </b>
          if not complication.script.is_blank() { <q>{complication.script}</q> }
        </span>
      </button>
    }
  </div>
}
