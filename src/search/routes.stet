// The routes that list the results of the search in their query string.
part of search

pub fn add_routes(edit router: http.Router<Text>) {
  router.query("GET /findings", list_findings)
  router.query("GET /artworks", list_artworks)
  router.query("GET /unaccounted", list_unaccounted)
}

fn list_findings(
  _: SignedIn<Text>,
  edit tx: Tx,
  request: http.Request,
  search: Search,
  sorting: Sorting,
  paging: Paging,
) -> Page<ListedFinding> {
  check_parameters(request, search_parameters + list_parameters)
  search.findings(sorting.sort).page_in<ListedFinding>(edit tx, paging.page())
}

fn list_artworks(
  _: SignedIn<Text>,
  edit tx: Tx,
  request: http.Request,
  search: Search,
  sorting: Sorting,
  paging: Paging,
) -> Page<Artwork> {
  check_parameters(request, search_parameters + list_parameters)
  search.artworks(sorting.sort).page_in<Artwork>(edit tx, paging.page())
}

fn list_unaccounted(
  _: SignedIn<Text>,
  edit tx: Tx,
  request: http.Request,
  search: Search,
  sorting: Sorting,
  paging: Paging,
) -> Page<Unaccounted> {
  check_parameters(request, unaccounted_parameters + list_parameters)
  search.unaccounted(sorting.sort).page_in<Unaccounted>(edit tx, paging.page())
}
