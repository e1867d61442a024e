// The names that each route takes in its query. The library skips any other, which would turn a
// misspelled use into a false "cleared", so each caller in access.stet refuses those.
import error
import url
import server/http

// These are the fields of each handler's `http.Query` records.
table names_read_at(route: Str) -> [Str] {
  "/projects"                    => ["after", "limit"]
  "/projects/:id/items"          => ["after", "limit"]
  "/projects/:id/search"         => ["use", "through", "kind", "q", "after", "limit"]
  "/people"                      => ["name", "after", "limit"]
  "/people/:id/consents"         => ["after", "limit"]
  "/publications"                => ["after", "limit"]
  "/publications/:id/placements" => ["after", "limit"]
  "/publications/:id/renewal"    => ["ends_on", "add_uses"]
  "/withdrawals"                 => ["person_id", "after", "limit"]
  "/withdrawals/:id"             => ["after", "limit"]
  "/flags"                       => ["after", "limit"]
  else                           => []
}

// Fails with 400, as for an unknown field in a body. No route that writes takes a query.
pub fn require_known_names(request: http.Request) {
  query = request.target().cut('?').1 else return
  for param in url.parse_query(query) {
    if request.may_write() or not names_read_at(request.route()).has(param.name) {
      unknown = error.bad_request("isn't a known query parameter", code: "unknown_name")
      fail error.with_field(unknown, param.name)
    }
  }
}
