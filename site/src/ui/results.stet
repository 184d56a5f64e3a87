// The debrief screen, which has a tab for the crew and one for each trainee.
import avatar { Avatar }
import icons { Icon }
import locale
import widgets/tabs
import ../debrief { Debrief, crew_line, debrief, gap_text }
import ../drill { Station }
import ../session { Session }
import ../verdict { stand_in_gap, time_over_limit }
import ../words { shortened }
import ./archive
import ./frame { Frame, NotFound }
import ./report { Report, VerdictBadge }
import ./stand_in_box { StandInBox }
import ./step_table { StepTable }
import ./timeline { Timeline }

// `trainee` counts from 1, and any other number shows the whole crew.
view DebriefScreen(id: Text, edit trainee: Int = 0) at "/debrief/{id}" in Frame {
  if archive.sessions.get(id) is some(found) {
    <title>"Debrief: {found.drill.name}"</title>
    <main class="flow">
      <header>
        <hgroup><h1>{found.drill.name}</h1><p>{locale.date_time(found.created)}</p></hgroup>
        <div class="row screen-only">
          <a class="button" href="/sheet/{id}"><Icon name={icons.pencil}/>"Tap sheet"</a>
          <button on.click={Window.print()}><Icon name={icons.printer}/>"Print"</button>
        </div>
      </header>
      if found.stopwatch is :stopped {
        <Results id={id} session={found} trainee={edit @trainee}/>
      } else {
        <p class="empty">
          "This drill isn't over. Run it on the tap sheet, and then stop the clock."
        </p>
      }
    </main>
  } else if not archive.is_loading {
    <NotFound what="assessment"/>
  }
}

view Results(id: Text, session: Session, edit trainee: Int) {
  live reports = session.drill.stations.map(station => debrief(session, station))
  live selected = if 1 <= @trainee <= @reports.size { @trainee } else { 0 }

  <tabs.Tabs
    id="debriefs"
    class="screen-only"
    aria-label="Debriefs"
    items={List.filled_by(@reports.size + 1, number => Int(number))}
    selected={@selected}
    on.select={@trainee = value}
  >
    view label(number) {
      if number == 0 { "Whole crew" } else { {shortened(@reports[number - 1].name, 18)} }
    }
  </tabs.Tabs>
  <tabs.Panel id="debriefs">
    if @reports.get(@selected - 1) is some(report) {
      <Report key={report.station.id} report={report}>
        <Timeline session={session} stations={[report.station]}/>
        <StepTable session={session} station={report.station}/>
        <Remarks id={id} session={session} station={report.station}/>
      </Report>
    } else {
      <div class="crew">
        <CrewResult session={session}/>
        <div class="trainees">
          for at, report in @reports key at {
            <TraineeCard report={report} on.open={@trainee = at + 1}/>
          }
        </div>
        <Timeline session={session} stations={session.drill.stations}/>
      </div>
    }
  </tabs.Panel>
}

view Remarks(id: Text, session: Session, station: Station) {
  <div class="remarks">
    <div class="name screen-only">
      <label>
        "Trainee's name"
        <input
          maxlength="40"
          value={session.trainees.get(station.id) else ""}
          on.input={archive.change(id, it => it.trainees[station.id] = copy value)}
        />
      </label>
      <StandInBox
        stations={session.drill.stations}
        stand_ins={session.stand_ins}
        station={station}
        on.tick={archive.change(id, it => it.set_stand_in(station.id, value))}
      />
    </div>
    <label class="note">
      "Assessor's note"
      <textarea
        value={session.notes.get(station.id) else ""}
        on.input={archive.change(id, it => it.notes[station.id] = copy value)}
      ></textarea>
    </label>
  </div>
}

view CrewResult(session: Session) {
  over = time_over_limit(session.drill, session.record)

  <p class="crew-result">
    <b>"Crew result"</b>
    <VerdictBadge verdict={session.crew_verdict()}/>
    <span class="timing" class.danger={over > 0}>{crew_line(session)}</span>
    if stand_in_gap(session.drill, session.record, session.stand_ins) is some(gap) {
      <span class="gap">{gap_text(gap)}</span>
    }
  </p>
}

view TraineeCard(report: Debrief, on.open) {
  <button class="plain trainee" on.click={on.open()}>
    <span class="who">
      <Avatar name={report.name} aria-hidden="true"/>
      <span>
        <b>{report.name}</b>
        if report.name != report.station.name { <small>{report.station.name}</small> }
      </span>
    </span>
    <VerdictBadge verdict={report.verdict}/>
    <span class="counts">
      <span class.danger={not report.mistakes.is_empty()}>
        {report.mistakes.size.with_noun("own mistake", "own mistakes")}
      </span>
      <span class.warning={not report.received.is_empty()}>
        "{report.received.size.with_noun("delay", "delays")} from colleagues"
      </span>
    </span>
  </button>
}
