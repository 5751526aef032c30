// The styles of random workflow, and what each one draws. samples.tests does the drawing.
import random { Rng }

pub const minute = 60_000

pub type Style = plain | tangled | troubled | crowded | racing

// Takes the other four styles in turn. The tests that use this were written before `racing` was,
// and it keeps their seeds drawing the same workflows.
pub fn any_but_racing(seed: Int) -> Style {
  others: List<Style> = [:plain, :tangled, :troubled, :crowded]
  others[seed % others.size]
}

// A range of whole minutes, so that times often tie.
pub data Minutes { least: Int, most: Int }

// Returns milliseconds.
pub fn Minutes.draw(self, edit rng: Rng) -> Int {
  minute * if @least == @most { @least } else { @least + rng.below(@most - @least + 1) }
}

// The chance that a group has each setting. The workflow itself is never parallel or optional.
pub data GroupOdds {
  parallel: F64 = 0.5,
  optional: F64 = 0.3,
  no_retries: F64 = 0.6,
  limit: F64 = 0.25,
  limit_length: Minutes = Minutes { least: 0, most: 19 },
}

pub data TimeoutOdds { chance: F64 = 0.2, length: Minutes = Minutes { least: 2, most: 4 } }

// All that differs from one style to another.
pub data Odds {
  workflow: GroupOdds = GroupOdds {},
  outer_group: GroupOdds = GroupOdds {},  // one that's directly in the workflow
  inner_group: GroupOdds = GroupOdds {},
  nesting: F64 = 0.4,           // the chance that a part is a group, if it isn't too deep for one
  can_limits_tie: Bool = true,  // Otherwise, each falls between two whole minutes.
  timeout: TimeoutOdds = TimeoutOdds {},
  optional_timeout: TimeoutOdds = TimeoutOdds {},  // for an action's step in an optional group
  delay: Minutes = Minutes { least: 0, most: 3 },  // how long an answer takes
  failures_in_50: Int = 11,                        // how many answers are `fail`
}

const short_limit = Minutes { least: 1, most: 2 }

pub fn Style.odds(self) -> Odds {
  match self {
    // There are no parallel groups, and no limit falls at the same moment as anything else.
    :plain => Odds {
      outer_group: GroupOdds { parallel: 0.0 },
      inner_group: GroupOdds { parallel: 0.0 },
      can_limits_tie: false,
    }

    // There are parallel groups, and limits that tie with answers and starts.
    :tangled => Odds {}

    // More steps fail, and those in optional groups often time out, so that such groups are often
    // stopped and resumed.
    :troubled => Odds {
      workflow: GroupOdds { no_retries: 0.1 },
      outer_group: GroupOdds { parallel: 0.8, no_retries: 0.1 },
      inner_group: GroupOdds { parallel: 0.8, no_retries: 0.1 },
      optional_timeout: TimeoutOdds { chance: 0.6, length: Minutes { least: 0, most: 2 } },
      failures_in_50: 24,
    }

    // Every answer takes a minute, and optional groups often meet an early limit around them.
    :crowded => Odds {
      workflow: GroupOdds { limit: 1.0, limit_length: short_limit },
      outer_group: GroupOdds { optional: 0.6, limit_length: short_limit },
      inner_group: GroupOdds { optional: 0.6, limit_length: short_limit },
      delay: Minutes { least: 1, most: 1 },
      failures_in_50: 24,
    }

    // The workflow has retries, and optional groups with short limits often fail just before or
    // after a branch beside them.
    :racing => Odds {
      workflow: GroupOdds { no_retries: 0.1 },
      outer_group: GroupOdds { parallel: 0.8 },
      inner_group: GroupOdds { parallel: 0.8, optional: 0.6, limit_length: short_limit },
      nesting: 0.6,
      failures_in_50: 24,
    }
  }
}

// `depth` is how many groups are around this one.
pub fn Odds.of_group(self, depth: Size) -> GroupOdds {
  match depth {
    0 => @workflow
    1 => @outer_group
    else => @inner_group
  }
}
