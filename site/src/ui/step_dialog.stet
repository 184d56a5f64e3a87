// The form for adding or changing one action of a drill.
import text_search
import widgets/combobox { MultiSelect, Option }
import widgets/dialog
import ../drill { Condition, Drill, Seconds, StationId, Step, StepId }
import ../editing { possible_prerequisites, unused_id, with_step, without_step }
import ../terms { condition_text, full_title }

// `original` is none for a new step.
pub view StepDialog(plan: Drill, station: StationId, original: Step?, on.save: Drill, on.close) {
  var title: Text = original?.title else ""
  var is_critical = original?.is_critical else false
  var after: List<StepId> = original?.after else []
  var within: Seconds? = original?.within
  var condition = original?.condition else Condition.always
  var problem: Text? = none

  live id = original?.id else StepId(unused_id(plan.steps.map(step => Int(step.id))))
  live heading = "{if original is none { "New action" } else { "Edit action" }}"

  fn save() {
    if @title.is_blank() {
      @problem = "Say what the trainee has to do."
      return
    }

    step = Step {
      id: @id,
      station,
      title: @title.trim(),
      is_critical: @is_critical,
      after: @after,
      within: @within,
      condition: @condition,
    }

    submit(with_step(plan, step))
  }

  // Another tab may have changed this step since the form was opened, or given its id to a new one.
  fn submit(edited: Drill?) {
    if edited is some(sound) and plan.step(@id) == original {
      on.save(sound)
    } else {
      @problem = "The drill has been changed in another tab, and this no longer fits it."
    }
  }

  <dialog.AlertDialog aria-label={@heading} on.close={on.close()}>
    <h2>{@heading}</h2>
    <form on.submit={save()}>
      <label>
        "Action" <input maxlength="60" autocomplete="off" autofocus value={edit @title}/>
      </label>
      <label>
        <input type="checkbox" checked={edit @is_critical}/>
        "Critical, so it must be seen and correct to pass"
      </label>
      <Prerequisites plan={plan} id={@id} after={edit @after}/>
      <label>
        "Time allowed (seconds)"
        <input inputmode="numeric" id="within" placeholder="No deadline" value={edit @within}/>
        <small>
          "The clock starts when the last thing that it waits for happens, or else with the drill."
        </small>
      </label>
      <ConditionField plan={plan} condition={edit @condition}/>
      if @problem is some(message) { <p class="alert danger" role="alert">{message}</p> }
      <footer>
        if original is some(step) {
          <button type="button" class="ghost danger" on.click={submit(without_step(plan, step.id))}>
            "Delete action"
          </button>
        }
        <button type="button" class="ghost end" on.click={on.close()}>"Cancel"</button>
        <button class="primary">"Save"</button>
      </footer>
    </form>
  </dialog.AlertDialog>
}

view Prerequisites(plan: Drill, id: StepId, edit after: List<StepId>) {
  var search = ""
  live candidates = possible_prerequisites(plan, id)

  fn choose(chosen: [Option]) {
    @after = chosen.filter_map(it => it.value.to_int()).map(number => StepId(number))
  }

  <div class="prerequisites">
    <label for="after">"Must come after"</label>
    <MultiSelect
      id="after"
      placeholder="Any trainee's action"
      chosen={@after.filter_map(earlier => plan.step(earlier)).map(step => option(plan, step))}
      options={@candidates
        .map(step => option(plan, step))
        .filter(it => text_search.contains(it.label, @search))}
      on.search={@search = value}
      on.change={choose(value)}
    />
    <small class="muted">"Actions that wait for this one aren't offered."</small>
  </div>
}

fn option(plan: Drill, step: Step) -> Option {
  Option { value: "{Int(step.id)}", label: full_title(plan, step) }
}

view ConditionField(plan: Drill, edit condition: Condition) {
  live choices = [Condition.always] + plan.complications.flat_map(it => [
    Condition.if_called(it.id),
    Condition.unless_called(it.id),
  ])

  <label>
    "Applies"
    <select value={Int(@choices.find(@condition) else 0)} on.change={@condition = @choices[value]}>
      for at, choice in @choices key at {
        <option value={at}>{condition_text(plan, choice)}</option>
      }
    </select>
  </label>
}
