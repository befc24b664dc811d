// The server's routes.
import server/backend
import server/http { Order }
import server/rate
import ./account
import ./account_mail
import ./charts
import ./history
import ./importing
import ./judging
import ./overview
import ./palette
import ./people
import ./proposals
import ./proposing
import ./reset
import ./review
import ./state { database }
import ./visions

pub fn config() -> http.Config {
  http.Config {
    logged_params: ["id"],  // The log shows each mutation's id, so it mustn't be a secret.
  }
}

// A file's add_routes serves its queries and mutations.
pub fn add(edit router: backend.Router) {
  account.add_routes(edit router)
  charts.add_routes(edit router)
  history.add_routes(edit router)
  importing.add_routes(edit router)
  judging.add_routes(edit router)
  overview.add_routes(edit router)
  palette.add_routes(edit router)
  people.add_routes(edit router)
  proposals.add_routes(edit router)
  proposing.add_routes(edit router)
  reset.add_routes(edit router)
  review.add_routes(edit router)
  visions.add_routes(edit router)
  backend.add_sign_out(edit router, database)
  router.background(() => account_mail.send_codes(database))
  router.background(() => account_mail.send_links(database))
}

// Says who sent each request.
pub fn identify(request: backend.Credentials) -> backend.Identity {
  backend.identify(request, database.members())
}

// Refuses a mutation with 429 if its account is saving too fast. It may save two seconds' worth at
// once. `Config.calls_per_tenant_per_second` would refuse its queries too.
pub data Paced { saves_per_second: Int }

pub Paced is Order<Text> {
  fn answer(self, edit arrived: http.Arrived<Text>, steps: http.OrderSteps<Text>) -> http.Response {
    is_save = arrived.routes_at(arrived.request().path).any(route => route.writes)
    if is_save and arrived.caller() is some(id) {
      rate.enforce(rate.Rate { name: "saves", n: 1, burst: 2, multiplier: @saves_per_second }, id)
    }

    http.UsualOrder {}.answer(edit arrived, steps)
  }
}
