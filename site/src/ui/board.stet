// A drill's actions, in a column for each station.
import icons { Icon }
import extra/sortable
import widgets/toasts
import ../drill { Drill, StationId, Step, StepId }
import ../editing { with_step_moved }
import ../terms { condition_text, timing_text }
import ./lane { CriticalMark }
import ./step_dialog { StepDialog }

data Editing { station: StationId, step: Step? }

pub view Board(plan: Drill, on.save: Drill) {
  var editing: Editing? = none

  live lists = plan.stations.map(station => plan.steps_of(station.id))
  live board = sortable.board(@lists, step => step.id, step => step.title, on.move: move(value))

  fn move(drop: sortable.Move<StepId>) {
    station = plan.stations[drop.to.list].id
    moved = with_step_moved(plan, drop.id, station, drop.before) else return
    if moved.steps_of(station).find_where(step => step.id == drop.id) != drop.to.index {
      toasts.show("An action stays below those that it waits for.")
    }

    on.save(moved)
  }

  <div class="board">
    for at, station in plan.stations {
      <div class="station">
        <h3>{station.name}</h3>
        <sortable.Column board={@board} index={at} label={station.name} by_handle_only={true}>
          view row(step) {
            <StepCard
              plan={plan}
              step={step}
              on.edit={@editing = Editing { station: step.station, step }}
            />
          }
        </sortable.Column>
        <button
          class="ghost"
          aria-label="Add an action to {station.name}"
          on.click={@editing = Editing { station: station.id, step: none }}
        >
          <Icon name={icons.plus}/>"Add an action"
        </button>
      </div>
    }
  </div>
  if @editing is some(opened) {
    <StepDialog
      key={opened.step?.id else StepId(0)}
      plan={plan}
      station={opened.station}
      original={opened.step}
      on.save={
        @editing = none
        on.save(value)
      }
      on.close={@editing = none}
    />
  }
}

view StepCard(plan: Drill, step: Step, on.edit) {
  <button class="plain step" aria-label="Edit {terms.full_title(plan, step)}" on.click={on.edit()}>
    <b>
      {step.title} if step.is_critical { <CriticalMark/> }
    </b>
    <small class="timing">{timing_text(plan, step)}</small>
    if step.condition is not :always {
      <small class="condition">{condition_text(plan, step.condition)}</small>
    }
  </button>
}
