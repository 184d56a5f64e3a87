// The checkbox that goes beside a name.
import ../drill { Station, StationId }
import ../session { can_stand_in }

pub view StandInBox(
  stations: [Station],
  stand_ins: Set<StationId>,
  station: Station,
  on.tick: Bool,
) {
  is_ticked = stand_ins.has(station.id)
  is_last_trainee = not is_ticked and not can_stand_in(stations, stand_ins, station.id)

  <label title={if is_last_trainee { "At least one station must have a trainee." }}>
    <input
      type="checkbox"
      aria-label="Stand-in at {station.name}"
      checked={is_ticked}
      disabled={is_last_trainee}
      on.change={on.tick(checked)}
    />
    "Stand-in"
  </label>
}
