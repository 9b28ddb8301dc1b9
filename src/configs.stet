// The made-up configurations, and what each one does to a router's link to the controller.

pub table Config | summary: Str {
  factory        | "what every router starts on"
  dns            | "new name servers, which are harmless"
  ntp            | "new time servers, which are harmless"
  shutdown       | "shuts the uplink, so nothing gets in or out"
  firewall       | "blocks the controller, though the router can still send"
  gateway        | "a wrong gateway, so the router hears but can't answer"
  vlan           | "drops an old VLAN, which cuts off every third router"
}

pub table Link | can_hear: Bool | can_send: Bool {
  open         | true           | true
  deaf         | false          | true
  mute         | true           | false
  cut          | false          | false
}

// Only the simulated world may ask this. The nodes have to find out by sending messages.
// Routers are counted from 0.
pub fn link(config: Config, router: Size) -> Link {
  match config {
    :factory | :dns | :ntp => :open
    :shutdown => :cut
    :firewall => :deaf
    :gateway => :mute
    :vlan => if router % 3 == 2 { :cut } else { :open }
  }
}
