// What the bill would be with one more link.
import ./bill { Bill, is_bill_of }
import ./estate { Estate, Link, Money }
import ./rules {
  can_move, cents_owed, cents_owed_for, cores_owed_for, could_run, could_run_within, has_link_added,
}

part proofs/preview

pub data Preview { before: Bill, after: Bill, increase: Money }

pub fn with_link(estate: Estate, link: Link) -> Estate {
  claim has_link_added(estate, link, result)

  Estate { ..estate, links: estate.links + [link] }
}

pub fn preview_link(estate: Estate, link: Link) -> Preview {
  claim is_bill_of(result.before, estate) and is_bill_of(result.after, with_link(estate, link))
  claim result.increase.units == result.after.total.units - result.before.total.units

  // A new link is never shown as a way to save money, in all or on any host.
  claim result.increase >= 0
  claim every product, charge in result.before.charges {
    every host, is_charged in charge.is_charged {
      if is_charged { result.after.charges[product].is_charged[host] }
    }
  }

  linked = with_link(estate, link)
  proof a_link_never_lowers_the_bill(estate, link, linked)
  proof a_link_keeps_every_host(estate, link, linked)
  (before, after) = (bill.bill_for(estate), bill.bill_for(linked))
  increase = after.total - before.total
  Preview { before, after, increase }
}
