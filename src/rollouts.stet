// A plan applied to a list of testers: who was in each trial, and who is in it at each stage.
// Testers, trials and stages are named by their positions. promises.stet has what testers can rely
// on.
part promises, proofs/rollouts

import ./baselines { Baseline }
import ./conflicts { Conflicts }
import ./edits
import ./places { ExclusiveSet }
import ./plan_pairs
import ./plans { Plan }
import ./seating
import ./seats { Carry }
import ./slots { Slot }
import ./testers { Tester }

pub type Rollout {
  baseline: Baseline,

  // For each trial, every tester's seat. That list is empty if the trial's ring has no carry.
  seats: List<List<Slot>>,
}
  claim conflicts.has_no_conflict(@baseline)
  claim @seats.size == @baseline.plan.trials.size
  claim every trial, kept in @seats { seating.are_seats(kept, @baseline, trial) }

pub fn Rollout.plan(self) -> read Plan { @baseline.plan }
pub fn Rollout.testers(self) -> [Tester] { @baseline.testers }

pub fn apply(take plan: Plan, take people: List<Tester>) -> Rollout {
  // **The old groups and the checksums are what Go answered,** for these testers and each trial's
  // old percentage.
  claim before Rollout.new(baseline) {
    baseline.plan == plan and baseline.testers == people and baselines.is_from_go(baseline)
  }

  claim if succeeds {
    any Rollout.new returned rollout { rollout == result }
  }

  claim if fails refusal {
    any Rollout.new failed found { found == refusal }
  }

  Rollout(baselines.ask_go(plan, people))
}

fn Rollout.new(take baseline: Baseline) -> Rollout {
  claim succeeds == old conflicts.has_no_conflict(baseline)
  claim if succeeds { result.baseline == old baseline }

  // **A refusal names every conflict, and only real ones.**
  claim if fails refusal { conflicts.leaves_none_out(refusal.all, old baseline) }
  claim if fails refusal {
    every conflict in refusal.all { conflicts.is_real(conflict, old baseline) }
  }

  found = conflicts.find(baseline)
  if not found.is_empty() { fail Conflicts { all: found } }
  all_seats =
    List.filled_by(baseline.plan.trials.size, trial => seating.find_seats(baseline, trial))
  Rollout { baseline, seats: all_seats }
}

// Whether the trial is in the tester's old group.
pub fn Rollout.had(self, tester: Size, trial: Size) -> Bool {
  require tester < @testers().size and trial < @plan().trials.size
  claim result
    == if @testers()[tester].status == :new { false } else { @baseline.answers[trial][tester] }

  @testers()[tester].status != :new and @baseline.answers[trial][tester]
}

// Where the tester sits on the trial's ring. No stage goes into that.
fn Rollout.seat(self, tester: Size, trial: Size) -> Slot {
  require tester < @testers().size and trial < @plan().trials.size

  // **An existing tester sits in the open slot that their usual slot picks,** and anyone else in
  // their usual slot. So does everyone, if the ring has no carry.
  claim seating.is_seat(result, @baseline, tester, trial)
  claim if not @plan().has_a_carry_on_ring(trial) {
    result == @plan().usual_slot(@baseline.checksums[tester], trial)
  }

  if @seats[trial].is_empty() {
    return @plan().usual_slot(@baseline.checksums[tester], trial)
  }

  @seats[trial][tester]
}

// Whether this is an existing tester who sits in one of the trial's carried slots.
pub fn Rollout.is_seated(self, tester: Size, trial: Size) -> Bool {
  require tester < @testers().size and trial < @plan().trials.size
  claim never panics
  claim result
    == (@testers()[tester].status == :existing and @plan().carries(@seat(tester, trial), trial))

  if @testers()[tester].status != :existing { return false }
  seat = @seat(tester, trial)
  for carried in @plan().carried_on_ring(trial) {
    if carried.trial == trial and carried.span.has(seat) { return true }
  }

  false
}

// Whether the tester is in the trial at this stage.
pub fn Rollout.has(self, tester: Size, trial: Size, stage: Size) -> Bool {
  require tester < @testers().size and trial < @plan().trials.size and stage < @plan().stages.size

  // **A protected tester keeps their old group, staff have every trial that's above 0%,** and
  // anyone else has the trial that fills their seat.
  claim result == match @testers()[tester].status {
    :protected => @baseline.answers[trial][tester]
    :staff => @plan().trials[trial].percents[stage] > 0
    :new | :existing => @plan().fills(@seat(tester, trial), trial, stage)
  }

  // **Carries move only existing testers, and only on their own ring.**
  spec status = @testers()[tester].status
  claim if status == :new or (status == :existing and not @plan().has_a_carry_on_ring(trial)) {
    result == @plan().selects(@baseline.checksums[tester], trial, stage)
  }

  match @testers()[tester].status {
    :protected => @had(tester, trial)
    :staff => @plan().trials[trial].percents[stage] > 0
    :new | :existing => @plan().span_of(trial, stage).has(@seat(tester, trial))
  }
}

// What the usual slot gives, which is all that the tool that serves trials knows.
fn Rollout.is_selected(self, tester: Size, trial: Size, stage: Size) -> Bool {
  @plan().selects(@baseline.checksums[tester], trial, stage)
}

pub type Exception = include | exclude

// What has to override the usual slot, for a tester who is protected, is staff or sits elsewhere.
pub fn Rollout.exception(self, tester: Size, trial: Size, stage: Size) -> Exception? {
  require tester < @testers().size and trial < @plan().trials.size and stage < @plan().stages.size

  // **The usual slots, with the exceptions applied, give exactly the members,** and each exception
  // overturns what the usual slot gives.
  spec is_in_slots = @plan().selects(@baseline.checksums[tester], trial, stage)
  claim @has(tester, trial, stage) == (result == :include or (is_in_slots and result != :exclude))
  claim if result is some(exception) { (exception == :exclude) == is_in_slots }

  // Staff are included wherever their usual slot misses a trial that's above 0%, and never
  // excluded.
  spec is_staff = @testers()[tester].status == :staff
  claim if is_staff {
    result != :exclude
      and (result == :include) == (@plan().trials[trial].percents[stage] > 0 and not is_in_slots)
  }

  // Without a carry on the ring, the only other tester who has one is protected, and only where the
  // slots disagree with the old module. A new tester never does.
  spec is_protected = @testers()[tester].status == :protected
  spec was_in = @baseline.answers[trial][tester]
  claim if not is_staff
      and (@testers()[tester].status != :existing or not @plan().has_a_carry_on_ring(trial)) {
    (result == :include) == (is_protected and was_in and not is_in_slots)
      and (result == :exclude) == (is_protected and not was_in and is_in_slots)
  }

  is_member = @has(tester, trial, stage)
  if is_member == @is_selected(tester, trial, stage) { return none }
  if is_member { :include } else { :exclude }
}
