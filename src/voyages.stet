// The routes for voyages and their itineraries.
import json { Json }
import server/http { Anyone, Request }
import server/verbs { Verbs }
import ./state { database }

pub fn add_routes(edit router: http.Router<Text>) { router.read("GET /voyages", list) }

type PageSize = Int where 1 <= it <= 200
data Wanted is http.Query { from: Text = "", limit: PageSize = 50 }
data Summary { id: Text, name: Text }
data VoyagePage is Json { voyages: List<Summary>, next: Text? }

// The newest voyage comes first.
fn list(_: Anyone, request: Request, wanted: Wanted) -> VoyagePage {
  database.read(request, state => {
    rows = state.voyages.all().reversed()
    page = rows.page(wanted.from, wanted.limit, (id, voyage) => Summary { id, name: voyage.name })
    VoyagePage { voyages: page.items, next: page.next }
  })
}
