// What a record says, in the words that the claims use. These read only the marks and the calls, so
// that they can't share a slip with the judge. None of them runs in the page.
import ./drill { ComplicationId, Plan, Step }
import ./record { Mark, Record, Time }

// Whether a step had been done, or canceled by a call, or not yet asked for, at this time.
pub spec fn was_cleared(record: Record, step: Step, at: Int) -> Bool {
  is_done = record.marks.get(step.id) is some(:done(done)) and done <= at
  match step.condition {
    :always => is_done
    :if_called(id) => is_done or not was_called(record, id, at)
    :unless_called(id) => is_done or was_called(record, id, at)
  }
}

pub spec fn was_called(record: Record, id: ComplicationId, at: Int) -> Bool {
  record.calls.get(id) is some(called) and called <= at
}

pub spec fn was_in_order(plan: Plan, record: Record, step: Step, at: Int) -> Bool {
  every earlier in plan.steps {
    if step.after.has(earlier.id) { was_cleared(record, earlier, at) }
  }
}

// Whether the complications that had been called by this time allowed the step.
pub spec fn was_allowed(record: Record, step: Step, at: Int) -> Bool {
  match step.condition {
    :always => true
    :if_called(id) => was_called(record, id, at)
    :unless_called(id) => not was_called(record, id, at - 1)
  }
}

// Whether the drill asked for a step, given all the complications that were called.
pub spec fn was_required(record: Record, step: Step) -> Bool {
  match step.condition {
    :always => true
    :if_called(id) => was_called(record, id, record.length)
    :unless_called(id) => not record.calls.has(id)
  }
}

// When a step was done or canceled, whichever came first. A response releases nobody before its
// call, nor at all if that hadn't come by `now`.
pub spec fn released_at(record: Record, step: Step, now: Time) -> Time? {
  done: Time? = if record.marks.get(step.id) is some(:done(at)) { at } else { none }
  match step.condition {
    :always => done
    :if_called(id) => if record.calls.get(id) is some(called) and called <= now {
      max(called, try done)
    } else {
      none
    }
    :unless_called(id) => if record.calls.get(id) is some(called) {
      min(called, done else called)
    } else {
      done
    }
  }
}

// Whether, as things stood at `now`, the last thing that a step waits for happened at `cued`, be
// that an earlier step, a call or the start of the drill.
pub spec fn was_cued_at(plan: Plan, record: Record, step: Step, cued: Time, now: Time) -> Bool {
  own_start: Time? = match step.condition {
    :if_called(id) => record.calls.get(id)
    else => if step.after.is_empty() { 0 } else { none }
  }

  was_in_order(plan, record, step, now)
    and (own_start else 0) <= cued
    and (every earlier in plan.steps {
      if step.after.has(earlier.id) { (released_at(record, earlier, now) else 0) <= cued }
    })
    and (own_start == cued
      or (any earlier in plan.steps {
        step.after.has(earlier.id) and released_at(record, earlier, now) == cued
      }))
}

// Whether a step's time was up, as things stood at `now`, and the calls still allowed it.
pub spec fn was_due_by(plan: Plan, record: Record, step: Step, now: Time) -> Bool {
  seconds = step.within else return false
  was_allowed(record, step, now + 1) and any cued: Time {
    was_cued_at(plan, record, step, cued, now) and cued + seconds * 10 <= now
  }
}

// Whether a step's time was already up when a call forbade it, or gave it a response to wait for.
pub spec fn was_overdue_at_a_call(plan: Plan, record: Record, step: Step) -> Bool {
  (step.condition is :unless_called(id) and came_too_late(plan, record, step, id))
    or any response in plan.steps {
      step.after.has(response.id)
        and response.condition is :if_called(id)
        and came_too_late(plan, record, step, id)
    }
}

pub spec fn came_too_late(plan: Plan, record: Record, step: Step, id: ComplicationId) -> Bool {
  record.calls.get(id) is some(called) and called > 0 and was_due_by(plan, record, step, called - 1)
}

// Whether all that a step waits for are responses that hadn't been called for by this time.
pub spec fn waited_only_for_uncalled(plan: Plan, record: Record, step: Step, at: Int) -> Bool {
  not step.after.is_empty()
    and step.condition is not :if_called(_)
    and (every earlier in plan.steps {
      if step.after.has(earlier.id) {
        earlier.condition is :if_called(id) and not was_called(record, id, at)
      }
    })
}

pub spec fn is_unseen(record: Record, step: Step) -> Bool {
  record.marks.get(step.id) == some(Mark.unseen)
}

// Whether the record shows that a step's cue came no sooner than this. Only what was seen counts.
pub spec fn was_cued_since(plan: Plan, record: Record, step: Step, since: Int, now: Time) -> Bool {
  since <= 0
    or (step.condition is :if_called(id) and not was_called(record, id, since - 1))
    or (any earlier in plan.steps {
      step.after.has(earlier.id)
        and not is_unseen(record, earlier)
        and (released_at(record, earlier, now) else 0) >= since
    })
    or (any response in plan.steps {
      step.after.has(response.id)
        and response.condition is :if_called(id)
        and was_called(record, id, now)
        and not was_called(record, id, since - 1)
    })
}

// Whether the record shows that a step hadn't been done by this time, though it had to be waited
// for.
pub spec fn was_still_to_do(record: Record, step: Step, at: Int) -> Bool {
  record.marks.get(step.id) is some(:done(_) | :missed) and not was_cleared(record, step, at)
}

// Whether the assessor has to say what became of a step. She needn't for a canceled one, unless
// it was overdue, or somebody went past it while it still had to be waited for.
pub spec fn needs_a_mark(plan: Plan, record: Record, step: Step) -> Bool {
  was_required(record, step)
    or was_overdue_at_a_call(plan, record, step)
    or (step.condition is :unless_called(id) and any later in plan.steps {
      later.after.has(step.id)
        and record.marks.get(later.id) is some(:done(at))
        and not was_called(record, id, at)
    })
}

// Whether the drill asked for a step, and it's marked not done.
pub spec fn was_left_out(record: Record, step: Step) -> Bool {
  record.marks.get(step.id) == some(Mark.missed) and was_required(record, step)
}

// Whether, for all that the record shows, a step still had to be waited for at the end.
pub spec fn is_outstanding(record: Record, step: Step) -> Bool {
  match record.marks.get(step.id) {
    some(:done(_)) => false
    some(:missed) => was_required(record, step)
    some(:unseen) | none => not was_cleared(record, step, record.length)
  }
}

// Whether a step was left waiting for an outstanding one, directly or through others that are.
// `steps` are a drill's, which lists each after those that it waits for.
pub spec fn waited_for(steps: [Step], record: Record, waiting: Step, earlier: Step) -> Bool {
  claim if result { steps.has(earlier) and is_outstanding(record, earlier) }

  last = steps.last() else return false
  rest = steps[..steps.size - 1]
  waited_for(rest, record, waiting, earlier)
    or (waiting.after.has(last.id)
      and is_outstanding(record, last)
      and (last == earlier or waited_for(rest, record, last, earlier)))
}

// Whether the clock was stopped before a step's deadline, or within 15 seconds of its cue if it has
// none, or too soon for one that was still waiting or had no cue to come.
pub spec fn had_time_left(plan: Plan, record: Record, step: Step) -> Bool {
  if plan.steps.any(earlier => step.after.has(earlier.id) and is_outstanding(record, earlier)) {
    return cannot_have_run_out(plan, record, step)
  }

  if waited_only_for_uncalled(plan, record, step, record.length) { return record.length < 150 }

  any cued: Time {
    was_cued_at(plan, record, step, cued, record.length)
      and record.length - cued < (step.within else 15) * 10
  }
}

// Whether the clock was stopped too soon for a step's time to have run out, however early the
// things that weren't seen were done. The 15 seconds aren't for a step that follows an omission.
pub spec fn cannot_have_run_out(plan: Plan, record: Record, step: Step) -> Bool {
  follows_an_omission = any earlier in plan.steps {
    step.after.has(earlier.id) and was_left_out(record, earlier)
  }

  since = record.length - (step.within else 15) * 10 + 1
  was_cued_since(plan, record, step, since, record.length)
    and not (step.within is none and follows_an_omission)
}

// Whether nothing in a record is timed after the clock's last reading.
pub spec fn fits_the_clock(record: Record) -> Bool {
  (every _, mark in record.marks {
    if mark is :done(at) { at <= record.length }
  }) and (every _, called in record.calls { called <= record.length })
}
