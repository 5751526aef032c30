part of sweep

spec fn Sweeper.shows(self, trial: Trial) -> Bool {
  if trial.fault.side == :forward { return @action_trials.has(trial) }
  @undo_trials.get(trial.fault) is some(worst) and stands_for(worst, trial)
}

// Whether it shows each trial that's been made, as well as all that `earlier` did.
spec fn Sweeper.hides_nothing(self, earlier: Sweeper) -> Bool {
  (every run_trial returned made { @shows(made.0) }) and every trial: Trial {
    if earlier.shows(trial) { @shows(trial) }
  }
}
