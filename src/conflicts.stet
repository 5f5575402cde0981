// Finds the protected and staff testers whom a plan would put in two exclusive trials.
import ./baselines { Baseline }
import ./drafts { Trial }
import ./testers { Tester }

// A tester whose status calls for two trials that the plan makes exclusive.
pub data Conflict { tester: Text, first: Text, second: Text, cause: Cause }
pub data Conflicts { all: List<Conflict> }

pub type Cause =
  | protected           // They have both trials today.
  | staff(stage: Text)  // This is the first stage at which both are above 0%.

pub fn Conflict.message(self) -> Text {
  reason = match @cause {
    :protected => "is protected, and has both {@first} and {@second} today"
    :staff(stage) => "is staff, and would have both {@first} and {@second} at the stage {stage}"
  }

  "{@tester} {reason}, which the plan makes exclusive"
}

pub spec fn has_no_conflict(baseline: Baseline) -> Bool {
  every a in 0..baseline.plan.trials.size {
    every b in 0..baseline.plan.trials.size {
      if a < b and baseline.plan.are_exclusive(a, b) {
        every tester, person in baseline.testers {
          not (person.status == :protected
              and baseline.answers[a][tester]
              and baseline.answers[b][tester])
            and not (person.status == :staff and baseline.plan.runs_both_at_once(a, b))
        }
      }
    }
  }
}

// Whether these trials are exclusive, and the tester is protected and has both today, or is staff
// and would have both at some stage.
spec fn is_conflict(baseline: Baseline, tester: Size, a: Size, b: Size) -> Bool {
  require tester < baseline.testers.size
  require a < baseline.plan.trials.size and b < baseline.plan.trials.size

  status = baseline.testers[tester].status
  baseline.plan.are_exclusive(a, b)
    and ((status == :protected and baseline.answers[a][tester] and baseline.answers[b][tester])
      or (status == :staff and baseline.plan.runs_both_at_once(a, b)))
}

pub spec fn is_real(conflict: Conflict, baseline: Baseline) -> Bool {
  any a, first in baseline.plan.trials {
    any b, second in baseline.plan.trials {
      any tester, person in baseline.testers {
        conflict.names(person, first, second)
          and is_conflict(baseline, tester, a, b)
          and match conflict.cause {
            :protected => person.status == :protected
            :staff(stage) => person.status == :staff
              and baseline.plan.first_stage_with_both(a, b) is some(at)
              and stage == baseline.plan.stages[at]
          }
      }
    }
  }
}

pub spec fn leaves_none_out(conflicts: [Conflict], baseline: Baseline) -> Bool {
  leaves_none_out_before((baseline.plan.trials.size, 0, 0), conflicts, baseline)
}

// The same, as far as `end`, which holds the positions of two trials and a tester.
spec fn leaves_none_out_before(
  end: (Int, Int, Int),
  conflicts: [Conflict],
  baseline: Baseline,
) -> Bool {
  every a, first in baseline.plan.trials {
    every b, second in baseline.plan.trials {
      every tester, person in baseline.testers {
        if (a, b, tester) < end and a < b and is_conflict(baseline, tester, a, b) {
          any conflict in conflicts { conflict.names(person, first, second) }
        }
      }
    }
  }
}

spec fn Conflict.names(self, person: Tester, first: Trial, second: Trial) -> Bool {
  @tester == person.id and @first == first.name and @second == second.name
}

pub fn find(baseline: Baseline) -> List<Conflict> {
  claim result.is_empty() == has_no_conflict(baseline)
  claim leaves_none_out(result, baseline)
  claim every conflict in result { is_real(conflict, baseline) }

  var conflicts = List<Conflict>()
  for a, first in baseline.plan.trials {
    for b, second in baseline.plan.trials {
      invariant leaves_none_out_before((a, b, 0), conflicts, baseline)

      if a > b or not baseline.plan.are_exclusive(a, b) { continue }
      shared_stage = baseline.plan.first_stage_with_both(a, b)
      for tester, person in baseline.testers {
        invariant leaves_none_out_before((a, b, tester), conflicts, baseline)

        cause: Cause = match person.status {
          :protected if baseline.answers[a][tester] and baseline.answers[b][tester] => :protected
          :staff if shared_stage is some(at) => :staff(baseline.plan.stages[at])
          else => continue
        }

        conflict = Conflict { tester: person.id, first: first.name, second: second.name, cause }
        conflicts.push(conflict)
      }
    }
  }

  conflicts
}
