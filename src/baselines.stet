// What a rollout starts from: a plan, its testers, and what the old Go module says about them.
import ./legacy { Legacy }
import ./plans { Plan }
import ./testers { Tester }

pub type Baseline {
  pub readonly plan: Plan,
  pub readonly testers: List<Tester>,
  pub readonly checksums: List<i32>,       // for each tester
  pub readonly answers: List<List<Bool>>,  // for each trial, whether Go gives it to each tester
}
  claim @checksums.size == @testers.size and @answers.size == @plan.trials.size
  claim every answers in @answers { answers.size == @testers.size }

// Whether Go was asked about these testers and each trial's old percentage, and answered this.
pub spec fn is_from_go(baseline: Baseline) -> Bool {
  ids = baseline.testers.map(tester => tester.id)
  (any Legacy.checksums(asked) returned checksums {
    asked == ids and checksums == baseline.checksums
  })
    and every at, trial in baseline.plan.trials {
      any Legacy.have_feature(asked, feature, percent) returned answers {
        asked == ids
          and feature == trial.name
          and percent == trial.old_percent
          and answers == baseline.answers[at]
      }
    }
}

pub fn ask_go(take plan: Plan, take people: List<Tester>) -> Baseline {
  ids = people.map(tester => tester.id)
  answers = plan.trials.map(trial => Legacy.have_feature(ids, trial.name, trial.old_percent))
  checksums = Legacy.checksums(ids)
  Baseline { plan, testers: people, checksums, answers }
}
