// How the scenes tell one refusal from another.
import server/scenarios { Reply }
import ./calls { admin, apply, every_record, preview }

// The code of a 409.
pub fn refusal(reply: Reply) -> Text {
  expect reply.status() == 409
  reply.text_at("code")
}

pub fn is_refused_for_recovery(reply: Reply) -> Bool {
  reply.status() == 409 and reply.contains("recovery site")
}

pub fn is_refused_as_off(reply: Reply) -> Bool {
  reply.status() == 409 and reply.text_at("error") == "No workload can be on a host that's off."
}

// `saved` is the place that the field would have removed, such as "cluster dr".
pub fn expect_left_out(reply: Reply, field: Str, saved: Str) {
  expect refusal(reply) == "field_left_out" and reply.text_at("field") == field
  expect reply.text_at("error")
    == "{field}: was left out, but is saved as {saved}. Send it again, or null to remove it."
}

pub fn expect_bill_changed(reply: Reply, total_after: Str) {
  expect refusal(reply) == "bill_changed" and reply.json_at("total_after") == total_after
  expect not reply.contains("record")
}

// Both routes refuse the plan in the same way, whatever the total, and nothing changes.
pub fn plan_refusal(plan: Str) -> Reply {
  before = every_record()
  previewed = preview(plan)
  for agreed in ["3920.72", "0"] {
    applied = apply(admin(), plan, agreed)
    expect applied.status() == previewed.status()
    expect applied.body == previewed.body
  }

  expect every_record() == before
  previewed
}

pub fn expect_plan_refused(plan: Str, code: Str, record: Str) {
  reply = plan_refusal(plan)
  expect refusal(reply) == code and reply.text_at("record") == record
}
