// A plan of an aircraft, with the crew spread along it in pairs.
import ../drill { Station, StationId }
import ../words { shortened }

const first_door = 130
const last_door = 500
const seat_rows = 19

pub view Cabin(stations: [Station], trainees: Map<StationId, Text>) {
  <svg viewBox="0 0 640 280" role="img" aria-label="The crew at their stations">
    <path class="wing" d="M250 100 385 0h46L362 100zM250 180 385 280h46L362 180z"/>
    <path class="wing" d="M552 110 606 52h22l-20 72zM552 170 606 228h22l-20-72z"/>
    <path
      class="hull"
      d="M8 140C8 116 60 94 115 94H515C560 94 626 124 626 140S560 186 515 186H115C60 186 8 164 8 140z"
    />
    <path class="glass" d="M52 122q-16 18 0 36"/>
    for row in 0..seat_rows {
      for y in [102, 112, 122, 150, 160, 170] {
        <rect class="seat" x={163 + row * 16} y={y} width="11" height="8" rx="2"/>
      }
    }
    <path class="floor-lights" d="M110 140H520"/>
    for at, station in stations {
      <Post
        x={door_x(at / 2, (stations.size + 1) / 2)}
        is_left={at % 2 == 0}
        station={station.name}
        trainee={(trainees.get(station.id) else "").trim()}
      />
    }
  </svg>
}

fn door_x(pair: Int, pairs: Int) -> Int {
  first_door + (last_door - first_door) * pair / max(1, pairs - 1)
}

// The nose points to the left of the picture, so the aircraft's own left side is at the bottom.
view Post(x: Int, is_left: Bool, station: Str, trainee: Str) {
  side = if is_left { 1 } else { -1 }

  <g transform="translate({x} 140)" class.named={not trainee.is_empty()}>
    <path class="exit" d="M-11 {side * 46}h22M-7 {side * 54}l7 {side * 7} 7 {side * -7}"/>
    <circle class="member" cy={side * 25} r="10"/>
    <text class="station" y={if is_left { 82 } else { -72 }}>
      {shortened(station, 18)}
    </text>
    <text class="trainee" y={if is_left { 104 } else { -93 }}>
      {shortened(trainee, 18)}
    </text>
  </g>
}
