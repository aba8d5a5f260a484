// Which names a request's query may have. The library would ignore any others.
import format
import url
import server/http
import ./refusals { bad_input }

pub data Nothing is http.Query {}

// A handler's input that refuses any query name but those of these records. Every handler takes
// one, before its other inputs.
pub data Only<A = Nothing, B = Nothing, C = Nothing> {}
pub type NoQuery = Only<Nothing>

pub Only<A: http.Query, B: http.Query, C: http.Query> is http.Input {
  source = :query
  fn read(request: http.Request, _name: Str) -> Only<A, B, C> {
    taken = names_in<A>() + names_in<B>() + names_in<C>()
    for sent in url.parse_query(request.target().cut('?').1 else "") {
      if not taken.has(sent.name) { fail bad_input(sent.name, "this route doesn't take it") }
    }

    Only {}
  }
}

fn names_in<T: http.Query>() -> List<Str> {
  format.names_of<T, http.InQuery>() catch _ { panic("a query is a record") }
}
