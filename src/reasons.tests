import random
import ./estate { Estate, Kind }
import ./model

fn is_counted_move(estate: Estate, counts: [Kind], step: Step, to: Size) -> Bool {
  match step.via {
    :membership => false
    :cluster(cluster) => {
      members = model.hosts_in(estate, :cluster(cluster))
      counts.has(:cluster) and members.has(step.from) and members.has(to)
    }
    :link(link) => {
      only_that_link = Estate { ..estate, links: [estate.links[link]] }
      model.moves(only_that_link, counts.filter(kind => kind != :cluster)).has((step.from, to))
    }
  }
}

test "each charged host has a reason, which leads back to its workload by counted moves" {
  for seed in 0..2_000 {
    var rng = random.new(u64(seed))
    estate = model.random_estate(edit rng)
    reasons = reasons_for(Network(estate), 0)
    expect reasons.map(reason => reason.host) == model.reached(estate, 0).keys().sorted()
    for reason in reasons {
      var here = reason
      for _ in estate.hosts {
        step = here.step else break
        expect is_counted_move(estate, estate.contracts[0].counts, step, here.host)
        here = reasons.first_where(other => other.host == step.from) else panic("it isn't charged")
      }

      workload = estate.workloads[reason.workload]
      expect here.step is none and here.host == workload.host and workload.products.has(0)
    }
  }
}
