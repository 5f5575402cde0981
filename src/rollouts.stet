// A plan applied to a list of testers: who was in each trial, and who is in it at each stage.
// Testers, trials and stages are named by their positions.
import ./legacy { Legacy }
import ./plans { Plan }
import ./testers { Tester }

// What the Go module says. Both have an item for each tester, and `answers` has that for each
// trial.
data OldModule { checksums: List<i32>, answers: List<List<Bool>> }

pub type Rollout { pub readonly plan: Plan, pub readonly testers: List<Tester>, go: OldModule }
  claim is_complete(@go, @plan, @testers)

fn is_complete(go: OldModule, plan: Plan, people: [Tester]) -> Bool {
  go.checksums.size == people.size
    and go.answers.size == plan.trials.size
    and go.answers.all(answers => answers.size == people.size)
}

pub fn apply(take plan: Plan, take people: List<Tester>) -> Rollout {
  ids = people.map(tester => tester.id)
  answers = plan.trials.map(trial => Legacy.have_feature(ids, trial.name, trial.old_percent))
  Rollout(plan, people, OldModule { checksums: Legacy.checksums(ids), answers })
}

fn Rollout.new(take plan: Plan, take people: List<Tester>, take go: OldModule) -> Rollout {
  require is_complete(go, plan, people)

  Rollout { plan, testers: people, go }
}

// Whether the trial is in the tester's old group.
pub fn Rollout.had(self, tester: Size, trial: Size) -> Bool {
  require tester < @testers.size and trial < @plan.trials.size

  @testers[tester].status != :new and @go.answers[trial][tester]
}

// Whether the tester is in the trial at this stage.
pub fn Rollout.has(self, tester: Size, trial: Size, stage: Size) -> Bool {
  require tester < @testers.size and trial < @plan.trials.size and stage < @plan.stages.size

  @plan.selects(@go.checksums[tester], trial, stage)
}
