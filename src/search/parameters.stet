// The parameters of a search's query string.
part of search

pub data Sorting is http.Query { sort: Text = "" }
pub type Paging = owned.Wanted<100>

pub const search_parameters: List<Str> = format.names_of<Search, http.InQuery>()

pub const list_parameters: List<Str> =
  format.names_of<Sorting, http.InQuery>() + format.names_of<Paging, http.InQuery>()

// The library skips a parameter that a handler doesn't read, and the results would then pass for
// narrowed ones. So each route that runs a search calls this.
pub fn check_parameters(request: http.Request, taken: [Str]) {
  (_, query) = request.target().cut('?')
  for parameter in url.parse_query(query else "") {
    if not taken.has(parameter.name) { fail not_taken(parameter.name) }
  }
}

fn not_taken(name: Str) -> error.Error {
  refusal = error.bad_request("isn't a parameter that this search takes", code: "unknown_name")
  error.with_field(refusal, name)
}
