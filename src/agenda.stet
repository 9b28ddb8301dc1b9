// What the simulation has planned, in the order that it will happen.
import ./events { Node }

pub type Action =
  | deliver_request(message: Size)
  | deliver_report(message: Size)
  | router_timer(router: Size)
  | operator
  | crash(Node)
  | restart(Node)

// `order` breaks ties, so that a seed always gives the same run.
pub data Planned { at: Duration, order: Int, action: Action }

fn is_sooner(a: Planned, b: Planned) -> Bool { (a.at, a.order) < (b.at, b.order) }

pub type Agenda { heap: Heap<Planned> = Heap(), pub readonly next_order: Int = 0 }
  claim is_heap(@heap.items(), is_sooner)

pub spec fn Agenda.items(self) -> [Planned] { @heap.items() }

pub spec fn Agenda.operator_calls(self) -> Int {
  @items().count(planned => planned.action == :operator)
}

pub spec fn Agenda.has_timer(self, index: Int, deadline: Duration) -> Bool {
  any planned in @items() {
    planned.action is :router_timer(router) and router == index and planned.at == deadline
  }
}

pub fn Agenda.new() -> Agenda { Agenda {} }

pub fn Agenda.add(edit self, at: Duration, action: Action) {
  @heap.push(Planned { at, order: @next_order, action }, is_sooner)
  @next_order += 1
}

pub fn Agenda.has_anything_before(self, time: Duration) -> Bool {
  @heap.peek() is some(first) and first.at < time
}

pub fn Agenda.take_first(edit self) -> Planned? { @heap.pop(is_sooner) }
