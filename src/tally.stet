// Counts what happened over many runs, to show that they reached the cases that matter.
import unicode
import ./audit
import ./events { Event }
import ./outcomes { verdict }
import ./setup { Scenario }

pub table Count     | label: Str {
  finished          | "rollouts finished"
  held_reverted     | "holds after a revert"
  held_unknown      | "holds on an unknown outcome"
  held_closed       | "holds as a window closed"
  rollback_finished | "rollbacks finished"
  rollback_held     | "rollbacks left held"
  kept              | "trials kept"
  reverted          | "trials reverted"
  late_confirmation | "confirmations that came after the revert"
  router_crash      | "router crashes"
  controller_crash  | "controller crashes"
  sent              | "messages sent"
}

fn Count.can_happen_in(self, scenario: Scenario) -> Bool {
  match self {
    :held_closed => scenario.settings.window is not none
    :rollback_finished | :rollback_held => scenario.rolls_back
    else => true
  }
}

// `counts` has the report's rows, in order.
pub type Tally { runs: Int = 0, counts: Map<Count, Int> }

// An empty tally for runs of this scenario, with any seeds.
pub fn Tally.new(scenario: Scenario) -> Tally {
  rows = Count.all.filter(count => count.can_happen_in(scenario))
  Tally { counts: Map.of(rows, count => (count, 0)) }
}

fn counted_as(event: Event, reverted_trials: Set<Int>) -> Count? {
  match event {
    :finished(:rollout, _) => :finished
    :finished(:rollback, _) => :rollback_finished
    :held(_, _, :reverted) => :held_reverted
    :held(_, _, :unknown) => :held_unknown
    :held(_, _, :window_closed) => :held_closed
    :trial_kept(_, _, _) => :kept
    :trial_reverted(_, _, _) => :reverted
    :arrived(:request(request)) if request.ask == :confirm and reverted_trials.has(request.trial) =>
      :late_confirmation
    :crashed(:router(_)) => :router_crash
    :crashed(:controller) => :controller_crash
    :sent(_) => :sent
    else => none
  }
}

// Runs the scenario, and counts its events. Fails if a rule is broken.
pub fn Tally.add_run(edit self, scenario: Scenario) {
  var reverted_trials = Set<Int>()
  ended = audit.play(scenario, entry => {
    if entry.event is :trial_reverted(_, trial, _) { reverted_trials.add(trial) }
    if counted_as(entry.event, reverted_trials) is some(count) { @counts.increment(count) }
  })

  // No event says that a hold was the last, since the operator then does nothing.
  if verdict(ended.operator.outcomes) == :rollback_held { @counts.increment(:rollback_held) }
  @runs += 1
}

pub fn Tally.report(self) -> Text {
  var rows = List<List<Text>>()
  for count, times in @counts { rows.push([times.with_commas(), count.label]) }

  "No rule was broken in {@runs.with_noun("run", "runs")}.\n\n"
    + unicode.format_table(rows, [:right])
}
