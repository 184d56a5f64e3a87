// One trainee's actions, with the figures behind the chart.
import fields
import extra/data_table { column }
import ../chart { Row }
import ../close_calls { Finding, ruling_text }
import ../drill { Station }
import ../judge { Outcome }
import ../session { Session }
import ../tiles { fault }

type Tenths = Decimal(1)

data Line {
  id: Int,
  title: Text,
  cued: Tenths?,
  done: Tenths?,
  allowed: Int?,
  held_up: Tenths?,
  finding: Text,
}

Line is fields.Fields

fn line(row: Row, is_stand_in: Bool) -> Line {
  Line {
    id: Int(row.step.id),
    title: if row.step.is_critical { "{row.step.title} (critical)" } else { row.step.title },
    cued: row.cued.map(at => Tenths.units(at)),
    done: row.done.map(at => Tenths.units(at)),
    allowed: row.step.within,
    held_up: row.held_up.map(span => Tenths.units(span.to - span.from)),
    finding: finding_text(row.finding, is_stand_in),
  }
}

fn finding_text(found: Finding, is_stand_in: Bool) -> Text {
  close = found.close_call else return outcome_text(found.outcome)
  text = "Close call: {ruling_text(close.ruling, is_stand_in)}"
  match found.outcome {
    :mistake(mistake) => "{text}, {fault(mistake)}"
    :doubt(:cue_unseen(_) | :untimed(_)) => "{text}, cue unknown"
    else => text
  }
}

table outcome_text(outcome: Outcome) -> Text {
  :correct               => "Correct"
  :not_needed            => "Not needed"
  :mistake(mistake)      => "Mistake: {fault(mistake)}"
  :doubt(:unmarked)      => "No mark"
  :doubt(:unseen)        => "Unseen"
  :doubt(:cue_unseen(_)) => "Cue unknown"
  :doubt(:untimed(_))    => "Cue unknown"
  :doubt(:blocked(_))    => "Never cued"
  :doubt(:cut_short)     => "Clock stopped early"
  :doubt(:unruled)       => "Close call"
  :doubt(:undecided)     => "Close call"
}

pub view StepTable(session: Session, station: Station) {
  live lines = chart.rows(session, station).map(row => line(row, session.stand_ins.has(station.id)))
  live columns = [
    column("title", "Action", width: 240),
    column("cued", "Cued at (s)", numeric: true),
    column("done", "Done at (s)", numeric: true),
    column("allowed", "Allowed (s)", numeric: true),
    column("held_up", "Held up (s)", numeric: true),
    column("finding", "Finding", width: 200, cell_class: "finding"),
  ]
  live table = data_table.table(@lines, it => "{it.id}", @columns, is_paged: false)

  <data_table.Table table={@table} label="Actions" empty="This station had nothing to do."/>
}
