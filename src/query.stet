// The server ignores a query that a route doesn't read, even `?preview=true`. A bill is final, so
// the routes that issue one refuse it instead.
import error
import server/http { Request }

pub fn check_absent(request: Request) {
  (_, query) = request.target().cut('?')
  if query is some(parameters) and not parameters.is_empty() {
    fail error.bad_request("this takes no query parameters, so put `preview` in the body")
  }
}
