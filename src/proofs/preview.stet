// Why a new link can't lower a bill: every old move is still there, so every old host is reached.
part of preview

proof fn routes_are_kept(
  before: Estate,
  link: Link,
  after: Estate,
  product: Int,
  host: Int,
  moves: Int,
) {
  require has_link_added(before, link, after), could_run_within(before, product, host, moves)
  claim could_run_within(after, product, host, moves)
  decreases moves

  if moves <= 0 { return }
  if could_run_within(before, product, host, moves - 1) {
    routes_are_kept(before, link, after, product, host, moves - 1)
  } else {
    prove every from in 0..before.hosts.size {
      if could_run_within(before, product, from, moves - 1)
          and can_move(before, product, from, host) {
        could_run_within(after, product, host, moves)
      }
    } by {
      routes_are_kept(before, link, after, product, from, moves - 1)
    }
  }
}

proof fn hosts_are_kept(before: Estate, link: Link, after: Estate, product: Int, host: Int) {
  require has_link_added(before, link, after)
  claim if could_run(before, product, host) { could_run(after, product, host) }

  prove every moves: rules.Moves {
    if could_run_within(before, product, host, moves.count) { could_run(after, product, host) }
  } by {
    routes_are_kept(before, link, after, product, host, moves.count)
  }
}

pub proof fn a_link_keeps_every_host(before: Estate, link: Link, after: Estate) {
  require has_link_added(before, link, after)
  claim every product in 0..before.contracts.size {
    every host in 0..before.hosts.size {
      if could_run(before, product, host) { could_run(after, product, host) }
    }
  } by {
    hosts_are_kept(before, link, after, product, host)
  }
}

proof fn a_link_never_lowers_a_charge(before: Estate, link: Link, after: Estate, product: Int) {
  require has_link_added(before, link, after)
  claim cents_owed_for(before, product) <= cents_owed_for(after, product)

  prove every host in 0..before.hosts.size {
    cores_owed_for(before, product, host) <= cores_owed_for(after, product, host)
  } by {
    hosts_are_kept(before, link, after, product, host)
  }
}

proof fn a_link_never_lowers_the_bill(before: Estate, link: Link, after: Estate) {
  require has_link_added(before, link, after)
  claim cents_owed(before) <= cents_owed(after)

  prove every product in 0..before.contracts.size {
    cents_owed_for(before, product) <= cents_owed_for(after, product)
  } by {
    a_link_never_lowers_a_charge(before, link, after, product)
  }
}
