// The list of saved assessments.
import fields
import icons { Icon }
import locale
import extra/data_table { column }
import widgets/toasts
import ../session { Session }
import ./archive
import ./report { VerdictBadge }

data Entry { id: Text, drill: Text, crew: Text, created: Moment, passes: Text, status: Text }
Entry is fields.Fields

fn entry(id: Str, session: Session) -> Entry {
  stations = session.drill.stations
  verdicts = stations.filter_map(station => session.verdict_at(station.id))
  passed = verdicts.count(verdict => verdict is :pass)
  Entry {
    id,
    drill: session.drill.name,
    crew: stations.map(station => session.name_at(station.id)).join(", "),
    created: session.created,
    passes: if session.stopwatch is :stopped { "{passed} of {verdicts.size}" } else { "" },
    status: match session.stopwatch {
      :ready => "Not started"
      :running(_) => "Running"
      :stopped => session.crew_verdict().label
    },
  }
}

action delete(id: Text) {
  overlap if running

  removed = archive.remove(id) else return
  if await toasts.show_with_button("Assessment deleted", "Undo") { archive.put_back(id, removed) }
}

pub view History() {
  live entries = archive.sessions.map((id, session) => entry(id, session))
  live columns = [
    column("drill", "Drill"),
    column("crew", "Crew"),
    column("created", "Date"),
    column("passes", "Passed"),
    column("status", "Crew result"),
    data_table.actions_column("Delete"),
  ]
  live table = data_table.table(@entries, it => it.id, @columns, default_sort: "-created")

  <section>
    <header>
      <h2>"Saved assessments"</h2>
      if not @entries.is_empty() { <data_table.Search table={@table} label="Search by name"/> }
    </header>
    if @entries.is_empty() {
      <p class="muted">"Each assessment is saved here as you tap. Nothing leaves this browser."</p>
    } else {
      <data_table.Table table={@table} label="Saved assessments">
        view cell(row, field) {
          <Cell row={row} field={field} text={@table.cell_text(row, field)}/>
        }
      </data_table.Table>
      if @table.page_count > 1 { <data_table.Footer table={@table}/> }
    }
  </section>
}

view Cell(row: Entry, field: Str, text: Str) {
  session = archive.sessions.get(row.id) else return
  is_over = session.stopwatch is :stopped

  match field {
    "drill" if is_over => <a class="row-link" href="/debrief/{row.id}">{text}</a>
    "drill" => <a class="row-link" href="/sheet/{row.id}">{text}</a>
    "created" => "{locale.date_time(row.created)}"
    "status" if is_over => <VerdictBadge verdict={session.crew_verdict()}/>
    "crew" | "passes" | "status" => "{text}"
    else => <button
      class="ghost icon"
      aria-label="Delete the assessment of {row.crew}"
      on.click={delete(row.id)}
    >
      <Icon name={icons.trash_2}/>
    </button>
  }
}
