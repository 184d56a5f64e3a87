// One trainee's debrief.
import avatar { Avatar }
import icons { Icon }
import ../debrief { Debrief, Point }
import ../verdict { Verdict }
import ./lane { CriticalMark }

pub view Report(report: Debrief, children: view()) {
  <article>
    <header>
      <Avatar name={report.name} aria-hidden="true"/>
      <hgroup>
        <h2>
          {report.name} if report.name != report.station.name {
            <small>{report.station.name}</small>
          }
        </h2>
        <p class="summary">{report.summary}</p>
      </hgroup>
      <VerdictBadge verdict={report.verdict}/>
    </header>
    <div class="points">
      <Points kind="own" title="Own mistakes" icon={icons.user_x} points={report.mistakes}/>
      <Points
        kind="received"
        title="Passed on by colleagues"
        icon={icons.hourglass}
        points={report.received}
      />
      if not report.close_calls.is_empty() {
        <Points
          kind="close-calls"
          title="Close calls"
          icon={icons.scale}
          points={report.close_calls}
        />
      }
      if not report.doubts.is_empty() {
        <Points
          kind="doubts"
          title="Couldn't be judged"
          icon={icons.eye_off}
          points={report.doubts}
        />
      }
      if not report.caused.is_empty() {
        <Points
          kind="caused"
          title="Effect on colleagues"
          icon={icons.users}
          points={report.caused}
        />
      }
    </div>
    children()
  </article>
}

view Points(kind: Literal, title: Str, icon: icons.Drawing, points: [Point]) {
  <div class="kind {kind}" class.clear={points.is_empty()}>
    <h3><Icon name={icon}/>{title}</h3>
    if points.is_empty() {
      <p class="muted">"None."</p>
    } else {
      <ul>
        for at, point in points key at {
          <li>
            <b>
              {point.step.title} if point.step.is_critical { <CriticalMark/> }
            </b>
            <p>{point.text}</p>
          </li>
        }
      </ul>
    }
  </div>
}

// Only a stand-in has no verdict.
pub view VerdictBadge(verdict: Verdict?) {
  <span class="verdict" data-verdict={verdict?.name else "stand_in"}>
    match verdict {
      some(:pass) => <Icon name={icons.circle_check}/>
      some(:not_passed) => <Icon name={icons.circle_x}/>
      some(:incomplete) => <Icon name={icons.circle_dashed}/>
      none => <Icon name={icons.user}/>
    }
    {verdict?.label else "Stand-in"}
  </span>
}
