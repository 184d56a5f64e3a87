import ../close_calls { CloseCall }
import ../drill { StepId }
import ../record { Ruling }

test outcome_text {
  :correct                           => "Correct"
  :mistake(:out_of_order(StepId(1))) => "Mistake: out of order"
  :mistake(:missed)                  => "Mistake: not done"
  :mistake(:forbidden)               => "Mistake: ruled out"
  :mistake(:uncalled)                => "Mistake: not called for"
  :doubt(:unmarked)                  => "No mark"
  :doubt(:unseen)                    => "Unseen"
  :doubt(:cue_unseen(StepId(1)))     => "Cue unknown"
  :doubt(:untimed(StepId(1)))        => "Cue unknown"
  :doubt(:blocked(StepId(1)))        => "Never cued"
  :doubt(:cut_short)                 => "Clock stopped early"
}

// What the table says of a trainee's close call that's 0.4 s late, and counts as this outcome.
fn close_call_text(ruling: Ruling?, outcome: Outcome) -> Text {
  close = CloseCall { at: 64, mistake: :late(4), otherwise: :correct, ruling }
  finding_text(Finding { as_recorded: :mistake(:late(4)), close_call: close, outcome }, false)
}

test close_call_text {
  none, :doubt(:unruled)                       => "Close call: Needs a ruling"
  :tap_was_off, :correct                       => "Close call: My tap was off"
  :tap_was_off, :doubt(:cue_unseen(StepId(1))) => "Close call: My tap was off, cue unknown"
  :trainees_mistake, :mistake(:late(4))        => "Close call: Trainee's mistake, 0.4 s late"
  :cant_say, :doubt(:undecided)                => "Close call: Can't say"
}
