// Proves that a draft makes no difference to a listing or to what's running. Nothing calls this.
import error
import time { Date }
import ./listing { Listing }
import ./passengers { Running }
import ./state { Offer, Series, State }
import ./times { Instant }

// The public routes that read offers. An edition is printed from a date's listing.
pub type Question = running | today | on(Date)

type Answer = running(Running) | listing(Listing) | refused(error.Error)

fn answer(state: State, voyage_id: Str, question: Question, now: Instant) -> Answer {
  match question {
    :running => Answer.running(passengers.running(state, voyage_id, now))
    :today => Answer.listing(passengers.today(state, voyage_id, now))
    :on(date) => Answer.listing(Listing(state, voyage_id, date, now))
  } catch refusal {
    :refused(refusal)
  }
}

// Adding, rewriting or discarding a draft makes no difference to any answer, or to any refusal.
pub fn draft_changes_no_answer(
  edit state: State,
  key: (Text, Text),
  draft: Offer?,
  voyage_id: Str,
  question: Question,
  now: Instant,
) -> ProofOnly<Bool> fails nothing {
  claim result

  is_published = state.offers.get(key)?.schedule is not none or draft?.schedule is not none
  if is_published { return proof_only(true) }

  original = copy state
  if draft is some(offer) { state.offers.put(key, offer) } else { state.offers.remove(key) }

  (known, still_known) = (original.published_offers(voyage_id), state.published_offers(voyage_id))
  proof only_one_list_is_published(state, voyage_id, known, still_known)

  before = answer(original, voyage_id, question, now)
  after = answer(state, voyage_id, question, now)
  proof_only(identical(before, after))
}

// Nor does any change to a series' own row, which is all that there is of a draft series.
pub fn series_changes_no_answer(
  edit state: State,
  key: (Text, Text),
  draft: Series?,
  voyage_id: Str,
  question: Question,
  now: Instant,
) -> ProofOnly<Bool> fails nothing {
  claim result

  original = copy state
  if draft is some(series) { state.series.put(key, series) } else { state.series.remove(key) }

  (known, still_known) = (original.published_offers(voyage_id), state.published_offers(voyage_id))
  proof only_one_list_is_published(state, voyage_id, known, still_known)

  before = answer(original, voyage_id, question, now)
  after = answer(state, voyage_id, question, now)
  proof_only(identical(before, after))
}

proof fn only_one_list_is_published(
  state: State,
  voyage_id: Str,
  a: [(Text, Offer)],
  b: [(Text, Offer)],
) {
  require state.has_published(voyage_id, a), state.has_published(voyage_id, b)

  claim identical(a, b)

  // Both have the same offers, in the order of their ids.
  same_members_sorted(a, b, (first, second) => first.0 < second.0)
}
