// Reads an assessment's debriefs and results back.
import ../debrief { Debrief, Point, debrief }
import ../session { Session }
import ../verdict { Verdict }

pub fn debriefs(session: Session) -> List<Debrief> {
  session.drill.stations.map(station => debrief(session, station))
}

pub fn debrief_of(session: Session, name: Str) -> Debrief {
  debriefs(session).first_where(report => report.name == name) else panic("no such trainee")
}

// Each station's result, and then the crew's.
pub fn results(session: Session) -> List<Verdict?> {
  debriefs(session).map(report => report.verdict) + [some(session.crew_verdict())]
}

pub fn said(points: [Point]) -> List<Text> {
  points.map(point => "{point.step.title}: {point.text}")
}
