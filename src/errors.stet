// Turns a failure into a reply.
import error
import server/http

// The library words a broken foreign key as a "link to another record", and a link means something
// else here.
pub fn respond(request: http.Request, failure: error.Error) -> http.Response {
  if failure.cause is not :foreign_key(_) { return http.json_errors(request, failure) }

  reworded = if request.method == "DELETE" {
    error.conflict("Another record still names this one.", code: "in_use")
  } else {
    not_recorded()
  }

  http.json_errors(request, reworded)
}

pub fn not_recorded() -> error.Error {
  error.conflict("This names something that hasn't been recorded.", code: "not_recorded")
}
