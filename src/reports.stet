// The routes that price the estate, which have a module each. Each reads the estate once, and then
// computes without holding a connection or keeping other requests waiting.
import server/http
import server/verbs { Verbs }
import ./access { User }
import ./bill_report
import ./preview_report
import ./product_report
import ./suggestions_report

pub fn add_routes(edit router: http.Router<User>) {
  // No report saves anything, a preview included.
  claim before http.Router.adds(_, route, _) { not route.writes }

  // On the largest estate these can pass a request's CPU limit. They then go on behind other work.
  router.with(http.Options { slow: :finish }, group => {
    group.read("GET /bill", bill_report.show_bill)
    group.read("GET /bill/:product", product_report.show_product_bill)
    group.read("POST /preview", preview_report.show_preview)
    group.read("GET /suggestions", suggestions_report.show_suggestions)
  })
}
