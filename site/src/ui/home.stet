// The first screen, where the assessor picks a drill and names its crew.
import icons { Icon }
import router
import ../drill { Drill, StationId }
import ../session { Session, stand_ins_among }
import ./archive
import ./cabin { Cabin }
import ./frame { Frame }
import ./history { History }
import ./library
import ./stand_in_box { StandInBox }

view Home(edit drill: Text = "") at "/" in Frame {
  live drill_id = if library.drills.has(@drill) {
    @drill
  } else {
    library.drills.keys().first() else ""
  }

  <title>"Cabin Drill Assessor"</title>
  <main class="flow">
    <library.UnreadableWarning/>
    <div class="hero">
      <div class="pitch">
        <h1>"Watch the whole crew. Debrief each one fairly."</h1>
        <p>
          "Tap each action as it happens, and call complications as you please. "
          "The debrief tells a trainee's own mistakes from delays that a colleague passed on."
        </p>
        <button class="example" on.click={router.push("/debrief/{await archive.add_example()}")}>
          <Icon name={icons.chart_gantt}/>"See an example debrief"
        </button>
      </div>
      if library.drills.get(@drill_id) is some(plan) {
        <CrewForm drill={plan}>
          <label>
            "Drill"
            <select id="drill" value={@drill_id} on.change={@drill = value}>
              for id, choice in library.drills key id { <option value={id}>{choice.name}</option> }
            </select>
          </label>
        </CrewForm>
      } else {
        <div class="card no-drills">
          <p>"There are no drills to assess against."</p>
          <a class="button primary" href="/drills">"Make a drill"</a>
        </div>
      }
    </div>
    if not archive.is_loading { <History/> }
  </main>
}

view CrewForm(drill: Drill, children: view()) {
  var trainees = Map<StationId, Text>()
  var ticked = Set<StationId>()
  live stand_ins = stand_ins_among(drill.stations, @ticked)

  fn tick(station: StationId, is_stand_in: Bool) {
    @ticked = copy @stand_ins
    if is_stand_in { @ticked.add(station) } else { @ticked.swap_remove(station) }
  }

  fn open_sheet() {
    id = archive.add(Session {
      drill,
      created: Clock.now(),
      trainees: @trainees,
      stand_ins: @stand_ins,
    })

    router.push("/sheet/{id}")
  }

  <div class="plan"><Cabin stations={drill.stations} trainees={@trainees}/></div>
  <form class="card" on.submit={open_sheet()}>
    <h2>"New assessment"</h2>
    children()
    <div class="crew">
      for station in drill.stations {
        <label>
          {station.name}
          <input
            placeholder="Trainee's name"
            maxlength="40"
            autocomplete="off"
            value={@trainees.get(station.id) else ""}
            on.input={@trainees[station.id] = value}
          />
        </label>
        <StandInBox
          stations={drill.stations}
          stand_ins={@stand_ins}
          station={station}
          on.tick={tick(station.id, value)}
        />
      }
    </div>
    <button class="primary">"Open the tap sheet" <Icon name={icons.arrow_right}/></button>
  </form>
}
