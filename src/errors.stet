// Turns a failure into a reply.
import error
import json
import server/http
import ./names { Name }
import ./places { PlaceName }

pub fn respond(request: http.Request, failure: error.Error) -> http.Response {
  if failure.client_code() == "field_left_out" and failure.sentence() is some((sentence, values)) {
    return reply_with_sentence(failure, sentence, values)
  }

  // The library words a broken foreign key as a "link to another record", and a link means
  // something else here.
  if failure.cause is not :foreign_key(_) { return http.json_errors(request, failure) }

  reworded = if request.method == "DELETE" {
    error.conflict("Another record still names this one.", code: "in_use")
  } else {
    not_recorded()
  }

  http.json_errors(request, reworded)
}

// A failure's own message is logged, so it can't have a name in it. One that needs to has a
// sentence as well, which is sent in the shape of the library's replies.
fn reply_with_sentence(
  failure: error.Error,
  sentence: Str,
  values: [(Text, Text)],
) -> http.Response {
  field = error.field_of(failure)
  var message = "{field}: {sentence}"
  for (name, value) in values { message = message.replace("\{{name}}", value) }
  body = json.object().put("error", message).put("code", failure.client_code()).put("field", field)
  http.json(failure.status, body.finish())
}

// A field that a body doesn't have, with what's saved in it. Saving the body would lose that.
pub type LeftOut = cluster(Name) | recovery_site(PlaceName) | off

pub fn LeftOut.field(self) -> Literal {
  match self {
    :cluster(_) => "cluster"
    :recovery_site(_) => "recovery_site"
    :off => "off"
  }
}

const left_out_sentence: Literal = `was left out, but is saved as {advice}.`

fn LeftOut.advice(self) -> Text {
  match self {
    :cluster(name) | :recovery_site(:cluster(name)) =>
      "cluster {name}. Send it again, or null to remove it"
    :recovery_site(:host(name)) => "host {name}. Send it again, or null to remove it"
    :off => "true. Send it again, or false to switch the host on"
  }
}

pub fn field_left_out(left_out: LeftOut) -> error.Error {
  failure = error.with_field(error.conflict(code: "field_left_out"), left_out.field())
  error.with_sentence(failure, left_out_sentence, [("advice", left_out.advice())])
}

// The message that `field_left_out` is sent with.
pub fn LeftOut.message(self) -> Text {
  "{@field()}: {left_out_sentence.replace(`{advice}`, @advice())}"
}

pub fn not_recorded() -> error.Error {
  error.conflict("This names something that hasn't been recorded.", code: "not_recorded")
}
