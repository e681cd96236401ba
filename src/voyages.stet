// The routes for voyages and their itineraries.
import json { Json }
import server/http { Anyone, Created, Reply, Request, Response, Staff }
import server/verbs { Verbs }
import ./access
import ./itinerary { Itinerary, ItineraryForm }
import ./state { Voyage, VoyageName, database }

pub fn add_routes(edit router: http.Router<Text>) {
  router.read("GET /voyages", list)
  router.write("POST /voyages", create)
  router.read("GET /voyages/:voyage_id", show)
}

type PageSize = Int where 1 <= it <= 200
data Wanted is http.Query { from: Text = "", limit: PageSize = 50 }
data Summary { id: Text, name: Text }
data VoyagePage is Json { voyages: List<Summary>, next: Text? }

// The newest voyage comes first.
fn list(_: Anyone, request: Request, wanted: Wanted) -> VoyagePage {
  database.read(request, state => {
    rows = state.voyages.all().reversed()
    page = rows.page(wanted.from, wanted.limit, (id, voyage) => Summary { id, name: voyage.name })
    VoyagePage { voyages: page.items, next: page.next }
  })
}

data NewVoyage is Json { name: VoyageName, itinerary: ItineraryForm }
data VoyageView is Json { id: Text, name: Text, revision: Int, itinerary: ItineraryForm }

fn view(id: Str, voyage: Voyage) -> VoyageView {
  VoyageView {
    id,
    name: voyage.name,
    revision: voyage.revision,
    itinerary: voyage.itinerary.form(),
  }
}

fn create(caller: Staff<Text>, request: Request, new: NewVoyage) -> Response {
  database.write(request, caller, (state, tx) => {
    access.permit(tx.role, :navigate)
    voyage = Voyage { name: new.name, itinerary: Itinerary.submitted(new.itinerary) }
    id = tx.new_id()

    // The id has never been used, so it can't have offers. But the proof that no offer runs for a
    // canceled port starts from any rows at all, and needs this test to know that.
    if not state.offers_of(id).is_empty() { panic("a new id has no offers") }
    state.voyages.insert(id, voyage)
    Created(view(id, voyage)).respond()
  })
}

fn show(_: Anyone, request: Request, voyage_id: Str) -> VoyageView {
  database.read(request, state => view(voyage_id, state.voyage(voyage_id)))
}
