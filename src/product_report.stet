// GET /bill/PRODUCT: the product's line of the bill, and why each of its hosts is charged.
import error
import format
import json { Json }
import server/http { Request, SignedIn }
import ./access { User }
import ./bill
import ./bill_report { ProductLine, product_line, shows_charge }
import ./estate { Estate, Money }
import ./loading
import ./names { Name }
import ./reach { Network }
import ./reasons { Reason }
import ./rules { cents_owed_for, cores_owed_for, host_name }

part proofs/product_report

// In JSON, it's "installation", {"cluster":"prod"} or {"link":"prod-dr"}.
pub type ReachedBy = installation | cluster(Text) | link(Text)

pub data HostLine is Json {
  host: Text,
  cores: Int,
  cost: Money,
  workload: Text,
  reached_by: ReachedBy,
  from_host: Text?,
}

fn host_line(estate: Estate, price: Money, reason: Reason) -> HostLine {
  claim shows_reason(result, estate, price, reason)

  host = estate.hosts[reason.host]
  HostLine {
    host: host.name,
    cores: host.cores,
    cost: price * host.cores,
    workload: estate.workloads[reason.workload].name,
    reached_by: match reason.step?.via {
      none => :installation
      some(:cluster(cluster)) => :cluster(estate.clusters[cluster])
      some(:link(link)) => :link(estate.links[link].name)
      some(:membership) => panic("a move between hosts is within a cluster or over a link")
    },
    from_host: reason.step.map(step => estate.hosts[step.from].name),
  }
}

pub data ProductReply is Json { summary: format.Flat<ProductLine>, hosts: List<HostLine> }

fn product_reply(estate: Estate, product: Size) -> ProductReply {
  claim shows_charge(result.summary.value, estate, product)
  claim lists_hosts(result.hosts, estate, product)

  // The lines account for every cent that the product costs.
  claim result.hosts.sum(line => line.cost.units) == result.summary.value.cost.units

  network = Network(estate)
  summary = product_line(estate, product, bill.charge_for(network, product))
  hosts = reasons.reasons_for(network, product)
    .map(reason => host_line(estate, summary.price_per_core, reason))
  proof host_lines_add_up(hosts, estate, product)
  ProductReply { summary: format.Flat(summary), hosts }
}

pub fn show_product_bill(caller: SignedIn<User>, request: Request, product: Name) -> ProductReply {
  records = loading.read_records(caller)
  at = error.found(records.contracts.find_where(contract => contract.product == product))
  request.compute(() => product_reply(records.estate(), at))
}
