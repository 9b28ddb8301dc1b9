import ./messages { Ask, Request }

// main.tests has whole timelines. These lines are missing from those, or only appear there for
// router 1 or with other reasons.
fn sent(ask: Ask) -> Event { :sent(:request(Request { router: 1, trial: 5, ask })) }

expect describe(:retried(1)) == ("operator", "releases the hold, to try router 2 again")
expect describe(sent(:probe)) == ("network", `"probe" for trial 5, to router 2: sent`)
expect describe(sent(:confirm)) == ("network", `"confirm" for trial 5, to router 2: sent`)

expect describe(:held(:rollback, 1, :reverted))
  == ("controller", "HOLDS the rollback: router 2 reverted")

expect describe_ending(
  :rollback_held(HeldAt { router: 2, reason: :unknown }, HeldAt { router: 1, reason: :reverted }),
  routers: 4,
) == "held, because the outcome at router 3 is unknown; rollback held, because router 2 reverted"
