// The drills that are saved in this browser.
import json { Json }
import page
import storage
import ../drill { Drill }
import ../samples

data Library { drills: Map<Text, Drill> }
Library is Json

// Counts the times that another tab has changed a drill.
pub var outside_changes = 0

live store =
  storage.slot("drills", sample_library(), area: :unsent, on.outside_change: @outside_changes += 1)

pub live drills = @store.value.drills

// Goes on each screen that shows the drills, so that the samples aren't taken for the saved ones.
pub view UnreadableWarning() {
  // A tab that was already open keeps the drills that it had found.
  if @store.is_unreadable and @store.found is none {
    <p class="alert warning" role="alert">
      "Your saved drills couldn't be read. These are the samples."
    </p>
  }
}

fn sample_library() -> Library {
  var samples_by_id = Map<Text, Drill>()
  samples_by_id["evacuation"] = samples.evacuation()
  samples_by_id["oven-fire"] = samples.oven_fire()
  Library { drills: samples_by_id }
}

// Returns the new drill's id.
pub fn add(plan: Drill) -> Text {
  id = page.uuid()
  save(id, plan)
  id
}

pub fn save(id: Str, plan: Drill) { @store.change(it => it.drills[id] = copy plan) }

pub fn remove(id: Str) {
  @store.change(it => it.drills.retain((other, _) => other != id))
}
