// The stored data, and the rules that every change to it has to follow.
import error
import server/saved_state { Tx }
import server/store
import ./access
import ./itinerary { Itinerary }

pub type VoyageName = Text where not it.is_blank() and it.size <= 200

// `revision` counts the itinerary's versions.
pub data Voyage { name: VoyageName, itinerary: Itinerary, revision: Int = 1 }

pub type State { pub voyages: store.Table<Text, Voyage> = store.Table() }
pub State is store.Tables

pub const database = saved_state.Database<State>.new()

pub fn State.voyage(self, id: Str) -> Voyage { error.found(@voyages.get(id)) }

pub State is saved_state.Stored {
  keeps_members = true

  fn rules(before: State, after: State, edit tx: Tx) {
    // A new table won't compile until it's listed here.
    State { voyages } = after

    by_officer = voyages.all_changes(before.voyages, (_, _, _) => access.allows(tx.role, :navigate))
    tx.guard_rule("only an officer changes a voyage", by_officer)
  }
}
