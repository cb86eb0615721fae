// What a suggestion has to say, in the terms of rules.stet and with names in place of positions.
part of suggestions_report

spec fn names_change(line: SuggestionLine, estate: Estate, change: Change) -> Bool {
  match change {
    :cut(at) =>
      line is :cut_link(cut) and estate.links.get(at) is some(link) and cut.link == link.name
    :move(at, to) => line is :move_workload(move)
      and estate.workloads.get(at) is some(workload)
      and move.workload == workload.name
      and move.from_host == host_name(estate, workload.host)
      and move.to_host == host_name(estate, to)
      and rules.names_site_owner(estate, to, move.to_site_of)
  }
}

spec fn shows_saving(line: SuggestionLine, before: Estate, after: Estate) -> Bool {
  (saving, total_after) = match line {
    :cut_link(cut) => (cut.saving, cut.total_after)
    :move_workload(move) => (move.saving, move.total_after)
  }

  saving > 0
    and saving.units == cents_owed(before) - cents_owed(after)
    and total_after.units == cents_owed(after)
}

// The change that the line names gives the bill that it says, and keeps every recovery site.
spec fn can_be_followed(line: SuggestionLine, before: Estate) -> Bool {
  any change: Change {
    names_change(line, before, change) and any after: Estate {
      is_changed(before, change, after)
        and shows_saving(line, before, after)
        and keeps_recovery_sites(before, after)
    }
  }
}
