// These tests break each rule in `State.rules` on purpose. The routes never do, so nothing else
// would notice if a rule were weakened or removed.
import time
import ./access { Role }
import ./samples { after_nassau, cruise, morning_at_sea, terms }

fn voyage() -> Voyage { Voyage { name: "Bahamas", itinerary: cruise() } }

fn published(from: Instant, until: Instant) -> Offer {
  schedule = Schedule.set(times.Span { from, until })
  Offer { terms: terms("After-sun", after_nassau()), schedule, published_length: 10 }
}

const running: (Text, Text) = ("old", "running")
const expired: (Text, Text) = ("old", "expired")
const made_for_miami: (Text, Text) = ("old", "made")
const printed: (Text, time.Date, Int) = ("old", time.Date { year: 2027, month: 3, day: 3 }, 1)

fn edition(document: Str) -> Edition {
  Edition { document, listed: Frozen.of(Map()), corrected: Frozen.of(Map()) }
}

// Returns the name of the rule that refuses this edit, if any does. The time is 0.
fn broken_rule(role: Role, make_edit: fn(edit State)) -> Text? {
  var before = State {}
  before.voyages.put("old", voyage())
  before.offers.put(running, published(-10, 10))
  before.offers.put(expired, published(-10, 0))
  before.editions.put(printed, edition("first"))
  for status in SeriesStatus.all { before.series.put(("old", status.name), sailaways(status)) }
  before.offers.put(made_for_miami, made_by("published", "Miami"))
  var after = copy before, tx = saved_state.fake_tx("someone", Moment.epoch(), role.rank)
  make_edit(edit after)
  saved_state.run_rules(before, after, edit tx)
  tx.broken_rule.map(rule => "{rule}")
}

test "only an officer changes a voyage" {
  role = each(Role.all)
  broken = broken_rule(role, state => state.voyages.put("new", voyage()))
  expect broken == if role is :officer { none } else { "only an officer changes a voyage" }
}

fn add_drafts(edit state: State, count: Int) {
  for i in 0..count {
    state.offers.put(("new", "{i}"), Offer { terms: terms("Facial", morning_at_sea(1)) })
  }
}

test "a voyage has at most 500 offers" {
  expect broken_rule(:staff, state => add_drafts(edit state, 500)) is none
  expect broken_rule(:staff, state => add_drafts(edit state, 501))
    == "A voyage has at most 500 offers."
}

test "only the manager publishes" {
  role = each(Role.all)
  broken = broken_rule(role, state => state.offers.put(("old", "new"), published(10, 20)))
  expect broken == if role is :manager { none } else { "only the manager publishes" }
}

test "only staff and the manager write offers" {
  role = each(Role.all)
  broken = broken_rule(role, state => add_drafts(edit state, 1))
  expect broken == if role is :officer { "only staff and the manager write offers" } else { none }
}

test "staff can't move a published offer, and an officer can't withdraw it as the manager" {
  (role, rule) = (each(Role.all), "only an officer or the manager reschedules")
  broken = broken_rule(role, state => state.offers.put(running, published(-10, 20)))
  expect broken == if role is :staff { rule } else { none }

  var stopped = published(-10, 10)
  stopped.schedule = :stopped(times.Span { from: -10, until: 0 }, :by_manager)
  expect broken_rule(role, state => state.offers.put(running, stopped))
    == if role is :manager { none } else { rule }
}

test "a published offer keeps its timing" {
  rule = "a published offer keeps its timing"
  expect broken_rule(:manager, state => state.offers.remove(running)) == rule

  var retimed = published(-10, 10)
  retimed.terms.timing.sea_only = true
  expect broken_rule(:manager, state => state.offers.put(running, retimed)) == rule
}

const new_words = Words { title: "Massage", text: "Free" }

fn reword(edit state: State, key: (Text, Text)) {
  expect state.offers.update(key, offer => offer = offer.reworded(new_words))
}

test "only the manager rewords an offer, until it's over" {
  rule = "only the manager rewords an offer, until it's over"
  expect broken_rule(:manager, state => reword(edit state, running)) is none
  expect broken_rule(:manager, state => reword(edit state, expired)) == rule
  expect broken_rule(:staff, state => reword(edit state, running)) == rule
  expect broken_rule(:officer, state => reword(edit state, running))
    == "only staff and the manager write offers"
}

test "an offer's first words stay on record" {
  forgetful = Offer { ..published(-10, 10).reworded(new_words), published_words: none }
  expect broken_rule(:manager, state => state.offers.put(running, forgetful))
    == "an offer's first words stay on record"
}

fn reword_series(edit state: State) {
  state.series.put(("old", "published"), sailaways(:published).reworded(new_words))
}

test "a rewording moves no offer, and makes none" {
  (id, offer) = each(("running", published(-10, 20)), ("new", published(10, 20)))
  reworded = each(some(running), some(made_for_miami), none)
  broken = broken_rule(:manager, state => {
    state.offers.put(("old", id), offer)
    if reworded is some(key) { reword(edit state, key) } else { reword_series(edit state) }
  })

  expect broken == "a rewording moves no offer, and makes none"
}

test "an offer keeps its published length" {
  lengths: List<Seconds?> = [none, 11]
  for published_length in lengths {
    offer = Offer { ..published(-10, 10), published_length }
    expect broken_rule(:officer, state => state.offers.put(running, offer))
      == "an offer keeps its published length"
  }
}

test "an offer is released only once" {
  rule = "an offer is released only once"
  expect broken_rule(:officer, state => state.offers.put(running, published(-10, 20))) is none
  expect broken_rule(:officer, state => state.offers.put(running, published(5, 20))) == rule
  expect broken_rule(:officer, state => state.offers.put(expired, published(-10, 20))) == rule
}

test "a canceled port's offers are withdrawn" {
  rule = "a canceled port's offers are withdrawn"
  var form = samples.cruise_form()
  form.calls[1].canceled = true
  skipping = Voyage { ..voyage(), itinerary: Itinerary(form) }
  expect broken_rule(:officer, state => state.voyages.put("old", skipping)) == rule

  var elsewhere = published(10, 20)
  elsewhere.terms.timing.expiration = :arrival(timing.FromPort { port: "Freeport" })
  expect broken_rule(:manager, state => state.offers.put(("old", "new"), elsewhere)) == rule
}

test "only the manager prints" {
  role = each(Role.all)
  broken = broken_rule(role, state => state.editions.put(("old", printed.1, 2), edition("second")))
  expect broken == if role is :manager { none } else { "only the manager publishes" }
}

test "a printed listing is never changed or removed" {
  rule = "a printed listing is never changed or removed"
  expect broken_rule(:manager, state => state.editions.put(printed, edition("second"))) == rule
  expect broken_rule(:manager, state => state.editions.remove(printed)) == rule
}

fn reprint(edit state: State, last: Int) {
  for number in 2..=last {
    state.editions.put(("old", printed.1, number), edition("again"))
  }
}

test "a voyage has at most 500 editions" {
  expect broken_rule(:manager, state => reprint(edit state, 500)) is none
  expect broken_rule(:manager, state => reprint(edit state, 501))
    == "A voyage has at most 500 editions."
}

fn sailaways(status: SeriesStatus) -> Series {
  Series { terms: samples.series_terms("Sailaway", samples.sailaway()), status }
}

fn add_series(edit state: State, count: Int) {
  for i in 0..count { state.series.put(("new", "{i}"), sailaways(:draft)) }
}

test "only staff and the manager write series" {
  role = each(Role.all)
  broken = broken_rule(role, state => add_series(edit state, 1))
  expect broken == if role is :officer { "only staff and the manager write series" } else { none }
}

test "a voyage has at most 20 series" {
  expect broken_rule(:staff, state => add_series(edit state, 20)) is none
  expect broken_rule(:staff, state => add_series(edit state, 21))
    == "A voyage has at most 20 series."
}

fn made_by(series_id: Str, port: Str) -> Offer {
  origin = Origin { series_id, occasion: :call(port) }
  offer = sailaways(:published).offer_for(origin.occasion, cruise(), 0) else panic("it would run")
  Offer { ..offer, origin }
}

test "only the manager publishes or withdraws a series" {
  (role, rule) = (each(Role.all), "only the manager publishes or withdraws a series")
  (id, status) = each(("draft", SeriesStatus.published), ("published", SeriesStatus.withdrawn))
  expect broken_rule(role, state => state.series.put(("old", id), sailaways(status)))
    == if role is :manager { none } else { rule }
}

test "a series is published once, and keeps its timing" {
  rule = "a series is published once, and keeps its timing"
  var retimed = sailaways(:published)
  retimed.terms.timing.sea_only = false
  for (id, series) in [
    ("published", retimed),
    ("published", sailaways(:draft)),
    ("withdrawn", sailaways(:published)),
    ("withdrawn", sailaways(:withdrawn).reworded(new_words)),
  ] {
    expect broken_rule(:manager, state => state.series.put(("old", id), series)) == rule
    expect broken_rule(:manager, state => state.series.remove(("old", id))) == rule
  }
}

test "only the manager rewords a series" {
  expect broken_rule(:manager, reword_series) is none
  expect broken_rule(:staff, reword_series) == "only the manager rewords a series"
  expect broken_rule(:officer, reword_series) == "only staff and the manager write series"
}

test "an officer's change makes offers only from a published series, with its terms" {
  (rule, new) = ("only the manager publishes", made_by("published", "Nassau"))
  expect broken_rule(:officer, state => state.offers.put(("old", "new"), new)) is none

  var reworded = copy new
  reworded.terms.text = "Free"
  for offer in ["draft", "withdrawn", "missing"].map(id => made_by(id, "Nassau")) + [reworded] {
    expect broken_rule(:officer, state => state.offers.put(("old", "new"), offer)) == rule
  }
}

test "an offer names just the series that made it" {
  rule = "an offer names just the series that made it"
  early = made_by("draft", "Nassau")
  expect broken_rule(:manager, state => state.offers.put(("old", "new"), early)) == rule

  disowned = Offer { ..made_by("published", "Miami"), origin: none }
  expect broken_rule(:manager, state => state.offers.put(made_for_miami, disowned)) == rule
}

test "a series makes one offer for a call or date" {
  again = made_by("published", "Miami")
  expect broken_rule(:officer, state => state.offers.put(("old", "new"), again))
    == "a series makes one offer for a call or date"
}
