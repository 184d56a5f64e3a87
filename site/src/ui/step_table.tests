import ../drill { StepId }

test finding {
  :correct                           => "Correct"
  :mistake(:out_of_order(StepId(1))) => "Mistake: out of order"
  :mistake(:missed)                  => "Mistake: not done"
  :mistake(:forbidden)               => "Mistake: ruled out"
  :mistake(:uncalled)                => "Mistake: not called for"
  :doubt(:unmarked)                  => "No mark"
  :doubt(:unseen)                    => "Unseen"
  :doubt(:cue_unseen(StepId(1)))     => "Cue unknown"
  :doubt(:untimed(StepId(1)))        => "Cue unknown"
  :doubt(:blocked(StepId(1)))        => "Never cued"
  :doubt(:cut_short)                 => "Clock stopped early"
}
