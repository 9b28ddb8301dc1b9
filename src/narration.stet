// Puts a run into words. People count routers from 1.
import unicode
import ./configs { Config }
import ./controller { Direction, Hold }
import ./events { Entry, Event, Message, Node }
import ./outcomes { Ending, HeldAt }
import ./simulation { Simulation }

pub fn timeline_line(entry: Entry) -> Text {
  ms = entry.at.ms()
  time = "{ms / 1000}.{(ms % 1000).zero_pad(3)}s"
  (who, what) = describe(entry.event)
  "{time.pad_start(9)}  {who.pad_end(10)}  {what}\n"
}

fn router_name(index: Size) -> Text { "router {index + 1}" }

fn node_name(node: Node) -> Text {
  match node {
    :controller => "controller"
    :router(index) => router_name(index)
  }
}

table rolling(direction: Direction) -> Str {
  :rollout  => "rolling out"
  :rollback => "rolling back"
}

// Returns who did it, and what they did.
fn describe(event: Event) -> (Text, Text) {
  match event {
    :rollout_started(config) => ("operator", "starts rolling out {config.name}")
    :rollback_started(config, earlier) =>
      ("operator", "starts rolling back {config.name} to {earlier.name}")
    :retried(router) => ("operator", "releases the hold, to try {router_name(router)} again")
    :sent(message) => ("network", "{describe_message(message)}: sent")
    :arrived(message) => ("network", "{describe_message(message)}: arrived")
    :dropped(message, drop) => ("network", "{describe_message(message)}: {drop.reason}")
    :trial_started(router, trial, config) =>
      (router_name(router), "starts trial {trial} of {config.name}")
    :trial_kept(router, trial, config) =>
      (router_name(router), "keeps {config.name}, as trial {trial} is confirmed")
    :trial_reverted(router, trial, config) =>
      (router_name(router), "reverts to {config.name}, as trial {trial} wasn't confirmed")
    :moved_on(:rollout, router, _) =>
      ("controller", "hears that {router_name(router)} kept the change")
    :moved_on(:rollback, router, kept) =>
      ("controller", "hears that {router_name(router)} is back on {kept.name}")
    :held(direction, router, hold) =>
      ("controller", "HOLDS the {direction.name}: {describe_hold(router, hold)}")
    :finished(direction, config) =>
      ("controller", "has finished {rolling(direction)} {config.name}")
    :crashed(node) => (node_name(node), "crashes")
    :restarted(node) => (node_name(node), "restarts")
  }
}

fn describe_message(message: Message) -> Text {
  match message {
    :request(request) => {
      ask: Str = match request.ask {
        :offer(_, _) => "offer"
        :probe => "probe"
        :confirm => "confirm"
      }

      "\"{ask}\" for trial {request.trial}, to {router_name(request.router)}"
    }
    :report(report) =>
      "\"{report.answer.name}\" for trial {report.trial}, from {router_name(report.router)}"
  }
}

fn describe_hold(router: Size, hold: Hold) -> Text {
  match hold {
    :reverted => "{router_name(router)} reverted"
    :unknown => "the outcome at {router_name(router)} is unknown"
    :window_closed => "its window closed at {router_name(router)}"
  }
}

fn because(hold: HeldAt) -> Text { "because {describe_hold(hold.router, hold.reason)}" }

fn describe_ending(ending: Ending, routers: Size) -> Text {
  match ending {
    :finished => "finished on {routers.with_noun("router", "routers")}"
    :abandoned(hold) => "held, {because(hold)}"
    :rolled_back(hold, earlier) => "rolled back to {earlier.name}, {because(hold)}"
    :rollback_held(rollout, rollback) =>
      "held, {because(rollout)}; rollback held, {because(rollback)}"
  }
}

// How each rollout was left, and then what the routers are really running.
pub fn summary(run: Simulation) -> Text {
  var text = ""
  for outcome in run.operator.outcomes {
    text.add("{outcome.config.name}: {describe_ending(outcome.ending, run.fleet.routers.size)}\n")
  }

  for config in run.scenario.configs[run.operator.rollouts_started..] {
    text.add("{config.name}: not started\n")
  }

  var first = 1
  for group in run.fleet.routers.chunks_by(node => node.running()) {
    last = first + group.size - 1
    who = if first == last { "router {first} runs" } else { "routers {first} to {last} run" }
    text.add("{who} {group[0].running().name}\n")
    first = last + 1
  }

  text
}

pub fn config_list() -> Text {
  var rows = List<List<Text>>()
  for config in Config.all { rows.push([config.name, config.summary]) }
  unicode.format_table(rows, [])
}
