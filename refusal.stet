// Why a rollout or a poll is refused, and how that's printed.

// Why a rollout couldn't be made.
pub type RolloutError = no_policies | step_below_one | negative_wait

// Why a poll was refused. These aren't RolloutErrors, so a match on those needs no arm for them.
pub type PollError = limit_below_one

pub RolloutError is Shown {
  fn text(self) -> LogLine {
    match self {
      :no_policies => "a rollout needs at least one policy"
      :step_below_one => "a rollout's step must be at least 1"
      :negative_wait => "a rollout's wait must be at least 0"
    }
  }
}

pub PollError is Shown {
  fn text(self) -> LogLine {
    match self {
      :limit_below_one => "a poll's limit must be at least 1"
    }
  }
}
