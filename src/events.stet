// What an onlooker sees during a simulated run.
import ./configs { Config }
import ./controller { Direction, Hold }
import ./messages { Report, Request }

pub type Node = controller | router(Size)
pub type Message = request(Request) | report(Report)

pub table Drop | reason: Str {
  lost         | "lost"
  blocked      | "blocked by the router's configuration"
  node_down    | "lost, as its receiver is down"
}

pub type Event =
  | rollout_started(Config)
  | rollback_started(Config, earlier: Config)
  | retried(router: Size)
  | sent(Message)
  | arrived(Message)
  | dropped(Message, Drop)
  | trial_started(router: Size, trial: Int, config: Config)
  | trial_kept(router: Size, trial: Int, running: Config)
  | trial_reverted(router: Size, trial: Int, running: Config)
  | moved_on(Direction, from: Size, kept: Config)
  | held(Direction, at: Size, Hold)
  | finished(Direction, Config)  // what was rolled out, or rolled back
  | crashed(Node)
  | restarted(Node)

pub data Entry { at: Duration, event: Event }

pub fn Event.is_traffic(self) -> Bool { self is :sent(_) | :arrived(_) | :dropped(_, _) }
