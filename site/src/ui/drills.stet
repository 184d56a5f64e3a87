// The list of drills, where they're made, copied and deleted.
import icons { Icon }
import router
import widgets/menus
import widgets/toasts
import ../drill { Drill, Plan }
import ../samples
import ./drill_files { ImportButton }
import ./frame { Frame }
import ./library

fn create(plan: Drill) { router.push("/drills/{library.add(plan)}") }

action delete(id: Text, plan: Drill) {
  overlap if running

  library.remove(id)
  if await toasts.show_with_button("Deleted “{plan.name}”", "Undo") { library.save(id, plan) }
}

view Drills() at "/drills" in Frame {
  <title>"Drills"</title>
  <main class="flow">
    <header>
      <hgroup>
        <h1>"Drills"</h1>
        <p>"The samples are only illustrations. Edit them to match your airline's manual."</p>
      </hgroup>
      <div class="row">
        <ImportButton/>
        <menus.Menu class="primary">
          view label() { <Icon name={icons.plus}/>"New drill" }
          <menus.MenuItem on.click={create(samples.blank())}>"Blank"</menus.MenuItem>
          <menus.MenuItem on.click={create(samples.evacuation())}>
            "From the evacuation sample"
          </menus.MenuItem>
          <menus.MenuItem on.click={create(samples.oven_fire())}>
            "From the oven fire sample"
          </menus.MenuItem>
        </menus.Menu>
      </div>
    </header>
    <library.UnreadableWarning/>
    if library.drills.is_empty() {
      <p class="empty">"There are no drills. Choose New drill to make one."</p>
    }
    <div class="drills">
      for id, plan in library.drills key id { <DrillCard id={id} plan={plan}/> }
    </div>
  </main>
}

view DrillCard(id: Text, plan: Drill) {
  <article class="card">
    <h2>{plan.name}</h2>
    <p class="facts">
      "{plan.limit} s · {plan.steps.size.with_noun("action", "actions")} · "
      {plan.complications.size.with_noun("complication", "complications")}
    </p>
    <div class="row stations">
      for station in plan.stations { <span class="badge">{station.name}</span> }
    </div>
    <footer>
      <a class="button" href="/drills/{id}" aria-label="Edit {plan.name}">
        <Icon name={icons.pencil}/>"Edit"
      </a>
      <button
        class="ghost"
        aria-label="Copy {plan.name}"
        on.click={create(Plan { ..plan, name: "{plan.name} (copy)" })}
      >
        "Copy"
      </button>
      <button class="ghost" aria-label="Export {plan.name}" on.click={drill_files.download(plan)}>
        "Export"
      </button>
      <button class="ghost icon" aria-label="Delete {plan.name}" on.click={delete(id, plan)}>
        <Icon name={icons.trash_2}/>
      </button>
    </footer>
  </article>
}
