// Suggests single changes that lower the bill. Fast code ranks the changes. Each is then tried on a
// copy of the estate, and the saving that's reported comes from that copy's bill.
import ./bill
import ./cuts
import ./estate { Estate, Money }
import ./moves
import ./recovery { Failovers }
import ./rules { cents_owed, has_link_cut, has_workload_moved, keeps_recovery_sites }

pub type Change = cut(link: Size) | move(workload: Size, to: Size)
pub data Suggestion { change: Change, saving: Money }
pub data Advice { total: Money, suggestions: List<Suggestion> }

pub spec fn is_changed(before: Estate, change: Change, after: Estate) -> Bool {
  match change {
    :cut(link) => has_link_cut(before, link, after)
    :move(workload, to) => has_workload_moved(before, workload, to, after)
  }
}

// Making the change lowers the bill by exactly the saving, and costs no workload its recovery site.
pub spec fn is_sound(before: Estate, suggestion: Suggestion) -> Bool {
  suggestion.saving > 0 and any after: Estate {
    is_changed(before, suggestion.change, after)
      and suggestion.saving.units == cents_owed(before) - cents_owed(after)
      and keeps_recovery_sites(before, after)
  }
}

// Returns the changes that save the most, largest first.
pub fn advise(estate: Estate, limit: Size) -> Advice {
  claim result.total.units == cents_owed(estate)
  claim result.suggestions.size <= limit
  claim every suggestion in result.suggestions { is_sound(estate, suggestion) }

  total = bill.bill_for(estate).total
  failovers = Failovers(estate.links)
  var suggestions = List<Suggestion>()
  for candidate in ranked_candidates(estate) {
    if suggestions.size == limit { break }
    after = safely_changed(estate, candidate.change, failovers) else continue
    saving = total - bill.bill_for(after).total
    if saving > 0 {
      suggestions.push(Suggestion { change: candidate.change, saving })
    }
  }

  Advice { total, suggestions }
}

fn ranked_candidates(estate: Estate) -> List<Suggestion> {
  var candidates = List<Suggestion>()
  for link, saving in cuts.savings(estate) {
    if saving > 0 { candidates.push(Suggestion { change: :cut(link), saving }) }
  }

  for move in moves.best_moves(estate) {
    candidates.push(Suggestion { change: :move(move.workload, move.to), saving: move.saving })
  }

  candidates.sorted_by(candidate => -candidate.saving.units)
}

// Returns none if the change would take away a recovery site, or is a move to a host that's off.
fn safely_changed(estate: Estate, change: Change, failovers: Failovers) -> Estate? {
  proved require failovers.are_of(estate.links)
  claim if result is some(after) {
    is_changed(estate, change, after) and keeps_recovery_sites(estate, after)
  }

  // No saving is withheld that the database would allow.
  claim every changed: Estate {
    if result is none and is_changed(estate, change, changed) {
      any workload in changed.workloads { not rules.has_recovery_site(changed, workload) }
    }
  }

  match change {
    :cut(link) => {
      if not recovery.can_cut(estate, link) { return none }
      var links = copy estate.links
      _ = links.remove(link)
      Estate { ..estate, links }
    }
    :move(workload, to) => {
      if estate.hosts[to].off { return none }
      var workloads = copy estate.workloads
      workloads[workload].host = to
      after = Estate { ..estate, workloads }
      if recovery.is_protected(after, after.workloads[workload], failovers) { after } else { none }
    }
  }
}
