test meaning_of_exit {
  0   => true
  1   => false
  2   => false
  3   => none
  4   => false
  125 => false
  126 => none
  127 => none
  137 => none
  255 => none
}

fn works(status: exec.ExitStatus, stop_result: exec.StopResult?) -> Bool? {
  answer_of(exec.RunResult { status, stop_result }).works
}

test works {
  :timed_out, some(:killed(9))   => false
  :timed_out, some(:exited(0))   => true  // It had ended by itself, while the recorder was held up.
  :timed_out, some(:exited(126)) => none
  :killed(11), none              => none
  :failed(:missing), none        => none
  :not_runnable, none            => none
  :needs_terminal, none          => none
  :canceled, some(:killed(9))    => none
}
