// The fields for a drill's stations and complications.
import icons { Icon }
import widgets/dialog
import widgets/toasts
import ../drill { Complication, ComplicationId, Drill, Name, Station, StationId, max_stations }
import ../editing {
  unused_id, with_complication, with_station, without_complication, without_station,
}
import ./library

// Asks first if deleting a part would take some of the drill's actions with it.
fn may_delete(name: Str, actions: Int) -> Bool {
  if actions == 0 { return true }

  changes_before = library.outside_changes
  is_agreed = await dialog.confirm(
    "Delete “{name}” and its {actions.with_noun("action", "actions")}?",
    accept: "Delete",
    is_destructive: true,
  )

  // The caller has the drill as it was when the question was asked, and would save that.
  if is_agreed and library.outside_changes != changes_before {
    toasts.show("A drill has been changed in another tab, so nothing was deleted.")
    return false
  }

  is_agreed
}

// A field that goes back to its old name if it's left blank.
pub view NameField(name: Name, on.rename: Name, ...input) {
  <input
    maxlength="60"
    autocomplete="off"
    value={name[..]}
    on.change={if Name.of(value.trim()) is some(typed) { on.rename(typed) }}
    ...
  />
}

pub view Stations(plan: Drill, on.save: Drill) {
  fn save(edited: Drill?) {
    if edited is some(sound) { on.save(sound) }
  }

  fn add() {
    id = unused_id(plan.stations.map(station => Int(station.id)))
    save(with_station(plan, Station { id: StationId(id), name: "Station {id}" }))
  }

  action delete(station: Station) {
    skip if running

    if await may_delete(station.name, plan.steps_of(station.id).size) {
      save(without_station(plan, station.id))
    }
  }

  <div class="parts" tabindex="-1">
    for at, station in plan.stations {
      <div class="part">
        <NameField
          aria-label="Name of station {at + 1}"
          name={station.name}
          on.rename={save(with_station(plan, Station { ..station, name: value }))}
        />
        <button
          class="ghost icon"
          aria-label="Delete {station.name}"
          disabled={plan.stations.size == 1}
          on.click={delete(station)}
        >
          <Icon name={icons.trash_2}/>
        </button>
      </div>
    }
    <button disabled={plan.stations.size == max_stations} on.click={add()}>
      <Icon name={icons.plus}/>"Add a station"
    </button>
  </div>
}

pub view Complications(plan: Drill, on.save: Drill) {
  fn save(complication: Complication) { on.save(with_complication(plan, complication)) }

  fn add() {
    id = unused_id(plan.complications.map(complication => Int(complication.id)))
    save(Complication { id: ComplicationId(id), name: "Complication {id}" })
  }

  action delete(complication: Complication) {
    skip if running

    responses = plan.steps.count(step => step.condition == :if_called(complication.id))
    if await may_delete(complication.name, responses) {
      await on.save(without_complication(plan, complication.id))
    }
  }

  <div class="parts" tabindex="-1">
    for at, complication in plan.complications {
      <div class="part">
        <NameField
          aria-label="Name of complication {at + 1}"
          name={complication.name}
          on.rename={save(Complication { ..complication, name: value })}
        />
        <input
          class="script"
          aria-label="What you say for {complication.name}"
          placeholder="What you say"
          maxlength="120"
          value={complication.script}
          on.change={save(Complication { ..complication, script: value.trim() })}
        />
        <button
          class="ghost icon"
          aria-label="Delete {complication.name}"
          on.click={delete(complication)}
        >
          <Icon name={icons.trash_2}/>
        </button>
      </div>
    }
    <button on.click={add()}><Icon name={icons.plus}/>"Add a complication"</button>
  </div>
}
