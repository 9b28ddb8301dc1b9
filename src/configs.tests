// The lockout proof and the audit both take `link`'s word for what cuts a router off.
test link {
  :factory, 2  => :open
  :dns, 2      => :open
  :ntp, 2      => :open
  :shutdown, 0 => :cut
  :firewall, 0 => :deaf
  :gateway, 0  => :mute
}

test "only vlan depends on the router, and it cuts off every third" {
  expect List.filled_by(7, router => link(:vlan, router))
    == [:open, :open, :cut, :open, :open, :cut, :open]

  config = each(Config.all)
  if config != :vlan { expect link(config, each(1..7)) == link(config, 0) }
}

expect Link.all.filter(link => link.can_hear) == [:open, :mute]
expect Link.all.filter(link => link.can_send) == [:open, :deaf]
