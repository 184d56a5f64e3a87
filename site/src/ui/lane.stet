// One trainee's column of the tap sheet.
import avatar { Avatar }
import icons { Icon }
import ../drill { Station, Step, StepId }
import ../record { Mark }
import ../session { Session }
import ../tiles { Look, tile }
import ./fingers

pub view Lane(session: Session, station: Station, on.tap: Step, on.mark: (StepId, Mark?)) {
  name = session.name_at(station.id)

  <section aria-label={name}>
    <h2>
      <Avatar name={name} aria-hidden="true"/>
      <span>{name}</span>
      if session.stand_ins.has(station.id) { <small class="stand-in">"Stand-in"</small> }
      if name != station.name { <small>{station.name}</small> }
    </h2>
    <ul>
      for step in session.drill.steps_of(station.id) {
        <StepTile
          session={session}
          step={step}
          on.tap={on.tap(step)}
          on.mark={on.mark((step.id, value))}
        />
      }
    </ul>
  </section>
}

view StepTile(session: Session, step: Step, on.tap, on.mark: Mark?) {
  shown = tile(session, step)
  label = "{session.name_at(step.station)}: {step.title}"

  <li class="tile" data-look={shown.look.name}>
    // A second tap changes nothing, so any finger is heard as it lifts, even if a click follows.
    <button
      class="plain face"
      aria-label={label}
      aria-describedby="note-{Int(step.id)}"
      disabled={session.stopwatch is :ready}
      on.click={on.tap()}
      on.pointerup={if event.touch and session.is_running() { on.tap() }}
    >
      <b>
        {step.title} if step.is_critical { <CriticalMark/> }
      </b>
      <small id="note-{Int(step.id)}"><LookIcon look={shown.look}/><span>{shown.note}</span></small>
    </button>
    if session.record.marks.has(step.id) {
      <button
        class="plain side"
        aria-label="Clear {label}"
        data-tip="Clear"
        on.click={on.mark(none)}
      >
        <Icon name={icons.eraser}/>
      </button>
    } else {
      <button
        class="plain side"
        aria-label="Unseen {label}"
        data-tip="I didn't see"
        disabled={session.stopwatch is :ready}
        on.click={on.mark(:unseen)}
        on.pointerup={
          if session.is_running() and fingers.makes_no_click(event) { on.mark(:unseen) }
        }
      >
        <Icon name={icons.eye_off}/>
      </button>
    }
    if shown.percent_left is some(percent) { <div class="fuse" style.width="{percent}%"></div> }
  </li>
}

view LookIcon(look: Look) {
  match look {
    :done => <Icon name={icons.check}/>
    :faulty => <Icon name={icons.x}/>
    :unseen => <Icon name={icons.eye_off}/>
    :unsure => <Icon name={icons.circle_dashed}/>
    :ruled_out => <Icon name={icons.ban}/>
    :overdue => <Icon name={icons.alarm_clock}/>
    :idle | :waiting | :ready | :unmarked | :unruled => {}
  }
}

pub view CriticalMark() {
  <span class="critical" role="img" aria-label="critical">"◆"</span>
}
