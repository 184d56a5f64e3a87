// The screen for editing a drill. Each change is saved at once, and can be undone.
import browser
import icons { Icon }
import router
import extra/undo
import ../drill { Drill, Plan, max_stations, Seconds }
import ./board { Board }
import ./frame { Frame, NotFound }
import ./library
import ./parts { Complications, NameField, Stations }

view EditorScreen(id: Text) at "/drills/{id}" in Frame {
  if library.drills.get(id) is some(found) {
    <Editor id={id} plan={found}/>
  } else {
    <NotFound what="drill"/>
  }
}

view Editor(id: Text, plan: Drill) {
  var history = undo.History<Drill>.new()

  fn save(edited: Drill) {
    if edited == plan { return }
    @history.record(plan)
    library.save(id, edited)
  }

  fn step_back() {
    var current: Drill = copy plan
    if @history.undo(edit current) { library.save(id, current) }
  }

  // What another tab has changed isn't this one's to undo.
  task forget_history {
    restart on library.outside_changes

    @history.clear()
  }

  <title>"Edit {plan.name}"</title>
  <main class="flow">
    <header>
      <hgroup>
        <h1>{plan.name}</h1>
        <p>"Changes are saved as you go, and apply to new assessments only."</p>
      </hgroup>
      <div class="row">
        <button disabled={not @history.can_undo()} on.click={step_back()}>
          <Icon name={icons.undo_2}/>"Undo"
        </button>
        <a class="button primary" href="/?drill={id}">"Assess a crew"</a>
      </div>
    </header>
    <library.UnreadableWarning/>
    <Settings plan={plan} on.save={save(value)}/>
    <section>
      <hgroup>
        <h2>"Actions"</h2>
        <p>"Any order is accepted, as long as each action comes after those that it waits for."</p>
      </hgroup>
      <Board plan={plan} on.save={save(value)}/>
    </section>
    <Fields class="columns">
      <section>
        <hgroup><h2>"Stations"</h2><p>"One for each trainee, up to {max_stations}."</p></hgroup>
        <Stations plan={plan} on.save={save(value)}/>
      </section>
      <section class="wide">
        <hgroup>
          <h2>"Complications"</h2>
          <p>"What you may announce. An action can answer one, or be forbidden by one."</p>
        </hgroup>
        <Complications plan={plan} on.save={save(value)}/>
      </section>
    </Fields>
  </main>
}

view Settings(plan: Drill, on.save: Drill) {
  <Fields class="settings">
    <label>
      "Name" <NameField name={plan.name} on.rename={on.save(Plan { ..plan, name: value })}/>
    </label>
    <label>
      "Crew's time limit (seconds)"
      <input
        inputmode="numeric"
        value={plan.limit}
        on.change={on.save(Plan { ..plan, limit: value })}
      />
    </label>
    <label>
      "Minor mistakes allowed each"
      <input
        inputmode="numeric"
        value={plan.allowed_slips}
        on.change={on.save(Plan { ..plan, allowed_slips: value })}
      />
    </label>
    <label>
      "Tap margin (seconds)"
      <input
        inputmode="numeric"
        value={plan.tap_margin}
        on.change={on.save(Plan { ..plan, tap_margin: value })}
      />
    </label>
  </Fields>
}

// Holds fields that save when they're left. Back would remove one without leaving it, so the move
// waits until that has been done. One that loads the page afresh can't wait, but gives notice.
view Fields(children: view(), ...div) {
  var is_typing = false
  live leaving = router.hold_before_leaving(@is_typing, "Leave without saving what you typed?")

  task leave_first {
    run while @leaving.is_held

    leave_field()
    await next_draw()
    @leaving.go_on()
  }

  <div
    on.mount={window.on_beforeunload(_ => leave_field())}
    on.input={@is_typing = true}
    on.change={@is_typing = false}
    on.focusout={@is_typing = false}
    ...
  >
    children()
  </div>
}

fn leave_field() {
  if document.active_element?.as<HTMLElement>() is some(field) { field.blur() }
}
