// Turns a failure into a reply.
import error
import json { Json }
import server/http
import ./estate { Money }

// The body of a 409 that this program words in full. It begins as the library's replies do.
pub data RefusalReply is Json {
  error: Text,
  code: Text,
  field: Text? = none,
  record: Text? = none,
  total_after: Money? = none,
}

const reply_attachment = "RefusalReply"

// A failure's own message is logged, so it can't have a record's name in it. This gives the failure
// a reply that can, which `respond` sends in its place.
pub fn with_reply(take failure: error.Error, reply: RefusalReply) -> error.Error {
  error.with_attachment(failure, reply_attachment, json.encode(reply).into_bytes())
}

pub fn respond(request: http.Request, failure: error.Error) -> http.Response {
  for (kind, body) in failure.attachments() {
    if kind == reply_attachment {
      return http.json(failure.status, body.utf8() else panic("JSON is text"))
    }
  }

  // The library words a broken foreign key as a "link to another record", and a link means
  // something else here.
  if failure.cause is not :foreign_key(_) { return http.json_errors(request, failure) }

  reworded = if request.method == "DELETE" {
    error.conflict("Another record still names this one.", code: "in_use")
  } else {
    not_recorded()
  }

  http.json_errors(request, reworded)
}

pub fn not_recorded() -> error.Error {
  error.conflict("This names something that hasn't been recorded.", code: "not_recorded")
}
