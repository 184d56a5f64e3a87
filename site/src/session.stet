// One assessment: a drill, the crew that took it, the stopwatch and the record.
import json { Json }
import ./close_calls { finding, standing_rulings }
import ./drill { ComplicationId, Drill, Station, StationId, Step, StepId }
import ./facts { fits_the_clock }
import ./judge { judge }
import ./record { Mark, Record, Ruling, Time, max_time }
import ./verdict { Verdict, crew_verdict, verdict }

const ms_a_tenth = 100

// A running stopwatch keeps the moment at which it read zero, so it runs on through a reload.
pub type Stopwatch = ready | running(zero: Moment) | stopped

pub data Session {
  // This is a copy, so that editing a drill later can't change a result that has been given.
  drill: Drill,
  created: Moment,
  trainees: Map<StationId, Text> = Map(),
  // The stations that are taken by somebody who isn't being assessed.
  stand_ins: Set<StationId> = Set(),
  notes: Map<StationId, Text> = Map(),
  stopwatch: Stopwatch = :ready,
  record: Record = Record {},
}

pub Session is Json

// A trainee whose name wasn't given goes by their station's.
pub fn Session.name_at(self, station: StationId) -> Text {
  name = (@trainees.get(station) else "").trim()
  if name.is_empty() { @drill.station_name(station) } else { name }
}

spec fn has_a_trainee(stations: [Station], stand_ins: Set<StationId>) -> Bool {
  any station in stations { not stand_ins.has(station.id) }
}

// Whether another station has a trainee, since one of them must.
pub fn can_stand_in(stations: [Station], stand_ins: Set<StationId>, station: StationId) -> Bool {
  stations.any(other => other.id != station and not stand_ins.has(other.id))
}

// The ticks that hold for these stations, though they may have been made for another drill's. If
// all are ticked, the last to be is a trainee.
pub fn stand_ins_among(stations: [Station], ticked: Set<StationId>) -> Set<StationId> {
  claim stations.is_empty() or has_a_trainee(stations, result)

  var stand_ins = Set<StationId>()
  for id in ticked {
    if stations.any(station => station.id == id) and can_stand_in(stations, stand_ins, id) {
      stand_ins.add(id)
    }
  }

  stand_ins
}

pub fn Session.set_stand_in(edit self, station: StationId, is_stand_in: Bool) {
  // Nothing changes but this station's tick, so unticking it leaves no trace.
  claim identical(self, Session { ..old self, stand_ins: @stand_ins })
  claim every other: StationId {
    other == station or @stand_ins.has(other) == (old @stand_ins).has(other)
  }

  // A tick is refused only for the last trainee.
  spec is_last = every other in (old @drill).stations {
    other.id == station or (old @stand_ins).has(other.id)
  }

  claim if has_a_trainee(@drill.stations, old @stand_ins) {
    has_a_trainee(@drill.stations, @stand_ins)
      and @stand_ins.has(station) == (is_stand_in and not is_last)
  }

  if not is_stand_in {
    @stand_ins.swap_remove(station)
  } else if can_stand_in(@drill.stations, @stand_ins, station) {
    @stand_ins.add(station)
  }
}

// A stand-in gets no result.
pub fn Session.verdict_at(self, station: StationId) -> Verdict? {
  claim (result is none) == @stand_ins.has(station)

  if @stand_ins.has(station) { none } else { verdict(@drill, @record, station) }
}

pub fn Session.crew_verdict(self) -> Verdict { crew_verdict(@drill, @record, @stand_ins) }

pub fn Session.is_running(self) -> Bool { @stopwatch is :running(_) }

// The time of the stop, if the stopwatch is stopped.
pub fn Session.stopped_at(self) -> Time? {
  if @stopwatch is :stopped { @record.length } else { none }
}

// What the stopwatch reads. It's never less than at the last tap, even if the device's clock is
// set back, so a later tap is never recorded as an earlier one.
pub fn Session.elapsed(self, now: Moment) -> Time {
  claim result >= @record.length

  :running(zero) = @stopwatch else return @record.length
  ((now - zero).ms() / ms_a_tenth).clamp(@record.length, max_time)
}

// The record, run on up to this moment. While the clock runs, the saved one lags behind, since it's
// brought up to date only by a tap, a call or the stop.
fn Session.record_at(self, now: Moment) -> Record { Record { ..@record, length: @elapsed(now) } }

// The session as it stands at this moment, for showing the deadlines that are running.
pub fn Session.as_of(self, now: Moment) -> Session { Session { ..self, record: @record_at(now) } }

// Starts the stopwatch, or resumes it from where it was stopped.
pub fn Session.start(edit self, now: Moment) {
  if @is_running() { return }
  @stopwatch = :running(now - Duration.from_ms(@record.length * ms_a_tenth))
}

pub fn Session.stop(edit self, now: Moment) {
  claim if fits_the_clock(old @record) { fits_the_clock(@record) }

  if not @is_running() { return }
  @record = @record_at(now)
  @stopwatch = :stopped
}

// Whether the stopwatch has been left running for its whole hour.
pub fn Session.is_forgotten(self, now: Moment) -> Bool {
  @is_running() and @elapsed(now) == max_time
}

// Returns false if the correction is refused.
pub fn Session.correct_stop(edit self, at: Time) -> ignorable Bool {
  // It takes just the times that leave nothing after the stop, and changes nothing else.
  spec corrected = Record { ..old @record, length: at }
  claim result == ((old @stopwatch) is :stopped and fits_the_clock(corrected))
  claim if result {
    identical(self, Session { ..old self, record: corrected })
  } else {
    identical(self, old self)
  }

  if @stopwatch is not :stopped or at < @record.last_event() { return false }

  @record.length = at
  true
}

pub fn Session.tap(edit self, step: StepId, now: Moment) {
  claim if fits_the_clock(old @record) { fits_the_clock(@record) }

  if not @is_running() { return }
  var record = @record_at(now)
  record.tap(step, record.length)
  @amend(record)
}

pub fn Session.call(edit self, complication: ComplicationId, now: Moment) {
  claim if fits_the_clock(old @record) { fits_the_clock(@record) }

  if not @is_running() { return }
  var record = @record_at(now)
  record.call(complication, record.length)
  @amend(record)
}

pub fn Session.set_mark(edit self, step: StepId, mark: Mark?) {
  var record = copy @record
  record.set_mark(step, mark)
  @amend(record)
}

pub fn Session.set_call(edit self, complication: ComplicationId, at: Time?) {
  var record = copy @record
  record.set_call(complication, at)
  @amend(record)
}

// Every new mark or call comes in here, so that no ruling outlives the close call that it was for.
fn Session.amend(edit self, record: Record) {
  @record = Record { ..record, rulings: standing_rulings(@drill, @record, record) }
}

pub fn Session.rule(edit self, step: Step, ruling: Ruling) {
  // A ruling changes no recorded time, nor anything else but this step's ruling.
  claim identical(self, Session {
    ..old self,
    record: Record { ..old @record, rulings: @record.rulings },
  })

  claim every other: StepId {
    other == step.id or @record.rulings.get(other) == (old @record.rulings).get(other)
  }

  if finding(@drill, @record, step).close_call is not none { @record.rulings[step.id] = ruling }
}

// The steps that the drill asks for, and that the assessor has yet to mark.
pub fn Session.unmarked(self) -> List<Step> {
  @drill.steps.filter(step => judge(@drill, @record, step) is :doubt(:unmarked))
}

// The close calls that the assessor has yet to rule on. A stand-in's need no ruling.
pub fn Session.unruled(self) -> List<Step> {
  @drill.steps.filter(step => {
    not @stand_ins.has(step.station) and finding(@drill, @record, step).outcome is :doubt(:unruled)
  })
}

pub fn Session.mark_rest(edit self, mark: Mark) {
  var record = copy @record
  for step in @unmarked() { record.set_mark(step.id, mark) }

  @amend(record)
}

// Puts back the marks, calls and rulings of an earlier record. The clock keeps the later of the two
// times, so that time that has passed stays passed, and nothing that's put back is after the stop.
pub fn Session.restore(edit self, earlier: Record) {
  claim if fits_the_clock(earlier) { fits_the_clock(@record) }
  claim if (old @record.length) == earlier.length { identical(@record, earlier) }

  @record = Record { ..earlier, length: max(@record.length, earlier.length) }
}

// Takes back a correction that moved the stop between these times. Any time that the clock has run
// since is added to the old stop, as far as the hour at which every clock stops.
pub fn Session.restore_stop(edit self, from: Time, to: Time) {
  spec uncorrected = Record { ..old @record, length: from }
  claim if fits_the_clock(uncorrected) { fits_the_clock(@record) }
  claim if (old @record.length) == to { identical(@record, uncorrected) }

  run_since = max(0, @record.length - to)
  @record.length = min(from + run_since, max_time)
  if @stopwatch is :running(zero) {
    @stopwatch = :running(zero + Duration.from_ms((to - from) * ms_a_tenth))
  }
}
