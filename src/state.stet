// The stored data. This file has the types that are saved, and its parts have what's done with
// them.
part state/making_offers, state/offer, state/queries, state/rules, state/series_edits

import error
import json
import time
import server/saved_state { Tx }
import server/store
import ./access
import ./itinerary { Itinerary }
import ./outlook { Outlook, Period }
import ./recurrence { Occasion, Recurrence }
import ./schedule { Schedule }
import ./times { Instant, Seconds, hour }
import ./timing { Timing }

pub type VoyageName = Text where not it.is_blank() and it.size <= 200

// `revision` counts the itinerary's versions.
pub data Voyage { name: VoyageName, itinerary: Itinerary, revision: Int = 1 }

pub type Title = Text where not it.is_blank() and it.size <= 200
pub type OfferText = Text where it.size <= 2_000

// What staff write.
pub data Terms { title: Title, text: OfferText = "", timing: Timing }
pub Terms is json.Json

// The part of the terms that the manager may change after publishing.
pub data Words { title: Title, text: OfferText }

// The series that made an offer, and what for.
pub data Origin { series_id: Text, occasion: Occasion }

// `version` counts the drafts and rewordings of its terms. It has a schedule once it's published.
pub data Offer {
  terms: Terms,
  version: Int = 1,
  schedule: Schedule? = none,
  // This is only kept for a `clock` expiration. A series saves it as it makes the offer. Otherwise
  // the first change of itinerary after publishing does, from the itinerary that it replaces.
  published_length: Seconds? = none,
  origin: Origin? = none,
  // Its first rewording saves the words that it replaces, which earlier editions were printed with.
  published_words: Words? = none,
}

// What staff write for a series.
pub data SeriesTerms { title: Title, text: OfferText = "", timing: Recurrence }
pub SeriesTerms is json.Json

pub type SeriesStatus = draft | published | withdrawn

pub data Series { terms: SeriesTerms, version: Int = 1, status: SeriesStatus = :draft }

// Each offer's hours, by its id. It's frozen so that corrections can use every edition's at once
// without copying them.
pub type Hours = Frozen<Map<Text, List<Period>>>

// The same for their words.
pub type Wordings = Frozen<Map<Text, Words>>

// A printed listing. The document is kept as text, so that not even a later version of this program
// can show it differently.
pub data Edition {
  document: Text,
  listed: Hours,     // what it lists for its date
  corrected: Hours,  // what its corrections say
  // Its words for the offers that had been reworded. It gives any other offer's first words.
  reworded: Wordings = Frozen.of(Map()),
}

// Each key begins with the voyage's id.
pub data OfferIndexes { ordinary: store.Index<Text>, origin: store.Index<OriginKey> }

pub OfferIndexes is store.Indexes<(Text, Text), Offer> {
  fn add_keys(edit self, key: (Text, Text), offer: Offer) {
    origin = offer.origin else return @ordinary.add(key.0)
    @origin.add(origin.key(key.0))
  }
}

// A voyage, a series, and a port or a day's number. No port's name is empty.
pub type OriginKey = (Text, Text, Text, Int)

fn Origin.key(self, voyage_id: Str) -> OriginKey {
  match @occasion {
    :call(port) => (voyage_id, @series_id, port, 0)
    :at_sea(date, _) => (voyage_id, @series_id, "", date.day_number())
  }
}

pub type State {
  pub voyages: store.Table<Text, Voyage> = store.Table(),
  // by voyage and id
  pub offers: store.Table<(Text, Text), Offer, store.InMemory, OfferIndexes> = store.Table(),
  // by voyage, date and number
  pub editions: store.Table<(Text, time.Date, Int), Edition> = store.Table(),
  pub series: store.Table<(Text, Text), Series> = store.Table(),  // by voyage and id
}

pub State is store.Tables

pub const database = saved_state.Database<State>.new()
