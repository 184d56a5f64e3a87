// Draws the record as a chart, with a row for each action.
import ../chart { Axis, Row, Span }
import ../drill { Station, StepId }
import ../record { tenths_a_second }
import ../session { Session }
import ../tiles { tile }
import ../words { shortened }

const width = 1160  // This leaves room for a note, or the name of a call, past the end of the plot.
const left = 180
const plot_width = 790
const row_height = 22
const axis_height = 26

data Band { station: Station, top: Int, rows: List<Row> }

fn Band.bottom(self) -> Int { @top + (@rows.size + 1) * row_height + 6 }

fn Band.row_y(self, index: Int) -> Int { @top + (index + 1) * row_height + row_height / 2 }

fn stack(session: Session, stations: [Station], top: Int) -> List<Band> {
  var bands = List<Band>()
  for station in stations {
    bands.push(Band {
      station,
      top: bands.last()?.bottom() else top,
      rows: chart.rows(session, station),
    })
  }

  bands
}

fn y_of(bands: [Band], id: StepId) -> Int? {
  bands
    .filter_map(band => band.rows.find_where(row => row.step.id == id).map(at => band.row_y(at)))
    .first()
}

fn x_of(axis: Axis, time: Int) -> F64 {
  F64(left) + F64(min(time, axis.end) * plot_width) / F64(axis.end)
}

pub view Timeline(session: Session, stations: [Station]) {
  axis = chart.axis(session)
  calls = session.record.calls.map((id, at) => (at, session.drill.complication_name(id))).sorted()
  top = axis_height + calls.size * 18
  bands = stack(session, stations, top)
  height = bands.last()?.bottom() else top

  <figure>
    <div class="scroller" tabindex="0" role="group" aria-label="Timeline">
      <svg
        viewBox="0 0 {width} {height}"
        role="img"
        aria-label="When each action was cued and done"
      >
        for band in bands key Int(band.station.id) {
          <rect
            class="band"
            y={band.top}
            width={width}
            height={band.bottom() - band.top - 4}
            rx="8"
          />
          <text class="name" x="12" y={band.top + 14}>
            {shortened(session.name_at(band.station.id), 20)}
          </text>
        }
        <Grid axis={axis} limit={session.drill.limit * tenths_a_second} height={height}/>
        for index, (at, name) in calls key index {
          <Call x={x_of(axis, at)} y={axis_height + index * 18} bottom={height} name={name}/>
        }
        for band in bands key Int(band.station.id) {
          for index, row in band.rows key index {
            if chart.handed_over_by(session, row.step) is some(giver)
                and y_of(bands, giver.id) is some(from) {
              <path class="handover" d="M{x_of(axis, row.cued else 0)} {from}V{band.row_y(index)}"/>
            }
          }
        }
        for band in bands key Int(band.station.id) {
          for index, row in band.rows key index {
            <Bars row={row} axis={axis} y={band.row_y(index)} shown={tile(session, row.step)}/>
          }
        }
      </svg>
    </div>
    <figcaption>
      <span><i class="taken"></i>"From cue to action"</span>
      <span><i class="allowed"></i>"Time allowed"</span>
      <span><i class="overrun"></i>"Own lateness"</span>
      <span><i class="held-up"></i>"Held up by a colleague"</span>
      if stations.size > 1 { <span><i class="handover"></i>"Cue from a colleague"</span> }
    </figcaption>
  </figure>
}

view Grid(axis: Axis, limit: Int, height: Int) {
  for number in 0..=axis.end / axis.interval {
    time = number * axis.interval
    <path class="grid" d="M{x_of(axis, time)} 20V{height - 4}"/>
    <text class="tick" x={x_of(axis, time)} y="10">"{time / tenths_a_second} s"</text>
  }
  if limit <= axis.end {
    <path class="limit" d="M{x_of(axis, limit)} 20V{height - 4}"/>
    <text class="limit-name" x={x_of(axis, limit) + 6.0} y="26">"Limit"</text>
  }
}

view Call(x: F64, y: Int, bottom: Int, name: Str) {
  <path class="call" d="M{x} {y}V{bottom - 4}"/>
  <text class="call-name" x={x + 6.0} y={y + 7}>{shortened(name, 22)}</text>
}

view Bars(row: Row, axis: Axis, y: Int, shown: tiles.Tile) {
  end = max(row.done else row.cued else 0, row.allowed?.to else 0)

  <g transform="translate(0 {y})" data-look={shown.look.name} data-step={Int(row.step.id)}>
    <text class="title" x="12">
      {shortened(row.step.title, 22)}
      if row.step.is_critical { <tspan class="critical">" ◆"</tspan> }
    </text>
    <Bar kind="held-up" span={row.held_up} axis={axis}/>
    <Bar kind="allowed" span={row.allowed} axis={axis}/>
    <Bar kind="taken" span={row.taken} axis={axis}/>
    <Bar kind="overrun" span={row.overrun} axis={axis}/>
    if row.done is some(at) { <circle cx={x_of(axis, at)} r="5"/> }
    <text class="note" x={x_of(axis, end) + 10.0}>{shown.note}</text>
  </g>
}

view Bar(kind: Literal, span: Span?, axis: Axis) {
  Span { from, to } = span else return

  <rect
    class={kind}
    x={x_of(axis, from)}
    y="-5"
    width={x_of(axis, to) - x_of(axis, from)}
    height="10"
  />
}
