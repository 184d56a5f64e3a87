// The line above the tiles, which says what to do next.
import icons { Icon }
import ../record { Mark }
import ../session { Session }
import ./lane { CriticalMark }

pub view Hint(session: Session, on.mark_rest: Mark) {
  unmarked = session.unmarked().size
  unruled = if session.stopwatch is :stopped { session.unruled().size } else { 0 }
  rulings_due = "{unruled.with_noun("close call needs", "close calls need")} a ruling."

  <div class="hint">
    if session.stopwatch is not :stopped {
      <p>
        "Tap each action as it happens, or "
        <Icon name={icons.eye_off} role="img" aria-label="Unseen"/>
        " if you couldn't see."<CriticalMark/>" is critical."
      </p>
    } else if unmarked == 0 and unruled == 0 {
      <p>"The record is finished. Tap an action or a complication to correct it."</p>
    } else if unmarked == 0 {
      <p><b>{rulings_due}</b>" Tap each one to rule on it."</p>
    } else {
      <p>
        if unruled > 0 { <b>{rulings_due}</b>" " }
        <b>"{unmarked.with_noun("action needs", "actions need")} a mark."</b>
        <span class="wide-only">" Tap each one, or mark them all:"</span>
      </p>
      <button class="small" on.click={on.mark_rest(:missed)}>"All not done"</button>
      <button class="small" on.click={on.mark_rest(:unseen)}>"All unseen"</button>
    }
  </div>
}
