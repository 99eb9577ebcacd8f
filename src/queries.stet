// The library passes over any name in a query that a route doesn't read, so a misspelled filter
// would filter nothing. Each route that reads a query takes an `Only` too, which refuses those.
import error
import format
import url
import server/http
import server/owned

// The page of a list of records.
pub type Paging = owned.Wanted<1000>

// A filter that's given has to name something.
pub type Sought = Text where not it.is_empty(), "can't be empty"

pub data Nothing is http.Query {}

// The query has no names but those of A and B, which are the handler's other inputs.
pub type Only<A, B = Nothing> {}

const names<T: http.Query>: List<Str> = format.names_of<T, http.InQuery>()

pub Only<A: http.Query, B: http.Query> is http.Input {
  source = :query

  fn read(request: http.Request, _name: Str) -> Self {
    sent = url.parse_query(request.target().cut('?').1 else "").map(it => it.name)
    unknown = Set.of(sent).filter(name => not names<A>.has(name) and not names<B>.has(name))
    if unknown.is_empty() { return Only {} }

    fail error.with_problems(
      error.bad_request("the query has a name that this route doesn't take"),
      unknown.map(field => error.Problem { field, kind: :unknown, reason: "isn't allowed here" }),
    )
  }
}
