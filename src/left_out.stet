// A write replaces all of a record, so leaving out an optional field would lose what's saved in it.
// That's refused, and this file decides it and words it for single writes and for plans alike.
import error
import ./errors { RefusalReply }
import ./hosts { HostRow, HostSettings }
import ./names { Name }
import ./places { PlaceName }
import ./workloads { WorkloadSettings }

// A field that a body doesn't have, with what's saved in it.
pub type LeftOut = cluster(Name) | recovery_site(PlaceName) | off

// ## The rule
//
// A whole body leaves nothing out, so its saved record needn't be looked up.

pub fn is_whole_host(new: HostSettings) -> Bool { new.cluster is not none and new.off is not none }

pub fn of_host(new: HostSettings, saved: HostRow) -> LeftOut? {
  claim if is_whole_host(new) { result is none }

  if new.cluster is none and saved.cluster is some(cluster) { return :cluster(cluster) }
  if new.off is none and saved.off { return :off }
  none
}

pub fn is_whole_workload(new: WorkloadSettings) -> Bool { new.recovery_site is not none }

pub fn of_workload(new: WorkloadSettings, saved_site: PlaceName?) -> LeftOut? {
  claim if is_whole_workload(new) { result is none }

  if new.recovery_site is none and saved_site is some(site) { return :recovery_site(site) }
  none
}

// ## The refusal

const code: error.Sentence = "field_left_out"

fn LeftOut.field(self) -> Literal {
  match self {
    :cluster(_) => "cluster"
    :recovery_site(_) => "recovery_site"
    :off => "off"
  }
}

fn LeftOut.advice(self) -> Text {
  match self {
    :cluster(name) | :recovery_site(:cluster(name)) =>
      "cluster {name}. Send it again, or null to remove it"
    :recovery_site(:host(name)) => "host {name}. Send it again, or null to remove it"
    :off => "true. Send it again, or false to switch the host on"
  }
}

pub fn LeftOut.reply(self) -> RefusalReply {
  RefusalReply {
    error: "{@field()}: was left out, but is saved as {@advice()}.",
    code: "{code}",
    field: @field(),
  }
}

pub fn LeftOut.failure(self) -> error.Error {
  errors.with_reply(error.with_field(error.conflict(code: code), @field()), @reply())
}
