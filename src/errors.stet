// Turns a failure into a reply.
import error
import json
import server/http
import ./places { PlaceName }

pub fn respond(request: http.Request, failure: error.Error) -> http.Response {
  if failure.client_code() == "field_left_out" and failure.sentence() is some((sentence, values)) {
    return reply_with_sentence(failure, sentence, values)
  }

  // The library words a broken foreign key as a "link to another record", and a link means
  // something else here.
  if failure.cause is not :foreign_key(_) { return http.json_errors(request, failure) }

  reworded = if request.method == "DELETE" {
    error.conflict("Another record still names this one.", code: "in_use")
  } else {
    not_recorded()
  }

  http.json_errors(request, reworded)
}

// A failure's own message is logged, so it can't have a name in it. One that needs to has a
// sentence as well, which is sent in the shape of the library's replies.
fn reply_with_sentence(
  failure: error.Error,
  sentence: Str,
  values: [(Text, Text)],
) -> http.Response {
  field = error.field_of(failure)
  var message = "{field}: {sentence}"
  for (name, value) in values { message = message.replace("\{{name}}", value) }
  body = json.object().put("error", message).put("code", failure.client_code()).put("field", field)
  http.json(failure.status, body.finish())
}

const left_out: Literal =
  `was left out, but is saved as {place}. Send it again, or null to remove it.`

fn in_words(place: PlaceName) -> Text {
  match place {
    :host(name) => "host {name}"
    :cluster(name) => "cluster {name}"
  }
}

// The body has no `field`, and saving it as it is would remove `saved`.
pub fn field_left_out(field: Literal, saved: PlaceName) -> error.Error {
  failure = error.with_field(error.conflict(code: "field_left_out"), field)
  error.with_sentence(failure, left_out, [("place", in_words(saved))])
}

// The message that `field_left_out` is sent with.
pub fn left_out_message(field: Str, saved: PlaceName) -> Text {
  "{field}: {left_out.replace(`{place}`, in_words(saved))}"
}

pub fn not_recorded() -> error.Error {
  error.conflict("This names something that hasn't been recorded.", code: "not_recorded")
}
