// The drills that are saved in this browser.
import json { Json }
import storage
import ../drill { Drill }
import ../samples

data Library { drills: Map<Text, Drill> }
Library is Json

live store = storage.slot("drills", sample_library(), area: :unsent)

pub live drills = @store.value.drills

fn sample_library() -> Library {
  var samples_by_id = Map<Text, Drill>()
  samples_by_id["evacuation"] = samples.evacuation()
  samples_by_id["oven-fire"] = samples.oven_fire()
  Library { drills: samples_by_id }
}
