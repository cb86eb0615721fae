// GET /suggestions: the cuts and moves that would save the most.
import json { Json }
import server/http { Request, SignedIn }
import ./access { User }
import ./estate { Estate, Money }
import ./loading
import ./recovery
import ./rules { cents_owed, host_name, keeps_recovery_sites }
import ./suggestions { Change, Suggestion, is_changed }

part proofs/suggestions_report

pub type SuggestionCount = Int where 1 <= it <= 100
pub data Wanted is http.Query { limit: SuggestionCount = 20 }

pub data CutLine { link: Text, saving: Money, total_after: Money }

// `to_site_of` is a workload whose required recovery site has the new host in it.
pub data MoveLine {
  workload: Text,
  from_host: Text,
  to_host: Text,
  saving: Money,
  total_after: Money,
  to_site_of: Text?,
}

pub type SuggestionLine = cut_link(CutLine) | move_workload(MoveLine)
pub SuggestionLine is Json { tag = :member("action") }

fn suggestion_line(estate: Estate, total: Money, suggestion: Suggestion) -> SuggestionLine {
  claim if total.units == cents_owed(estate) and suggestions.is_sound(estate, suggestion) {
    can_be_followed(result, estate)
  }

  (saving, total_after) = (suggestion.saving, total - suggestion.saving)
  match suggestion.change {
    :cut(link) => :cut_link(CutLine { link: estate.links[link].name, saving, total_after })
    :move(workload, to) => :move_workload(MoveLine {
      workload: estate.workloads[workload].name,
      from_host: estate.hosts[estate.workloads[workload].host].name,
      to_host: estate.hosts[to].name,
      saving,
      total_after,
      to_site_of: recovery.site_owner(estate, to),
    })
  }
}

pub data SuggestionsReply is Json { total: Money, suggestions: List<SuggestionLine> }

fn suggestions_reply(estate: Estate, limit: Size) -> SuggestionsReply {
  claim result.total.units == cents_owed(estate)
  claim result.suggestions.size <= limit
  claim every line in result.suggestions { can_be_followed(line, estate) }

  advice = suggestions.advise(estate, limit)
  lines = advice.suggestions.map(suggestion => suggestion_line(estate, advice.total, suggestion))
  SuggestionsReply { total: advice.total, suggestions: lines }
}

pub fn show_suggestions(
  caller: SignedIn<User>,
  request: Request,
  wanted: Wanted,
) -> SuggestionsReply {
  records = loading.read_records(caller)
  request.compute(() => suggestions_reply(records.estate(), wanted.limit))
}
