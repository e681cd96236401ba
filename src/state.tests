// These tests break each rule in `State.rules` on purpose. The routes never do, so nothing else
// would notice if a rule were weakened or removed.
import ./access { Role }
import ./samples { cruise, morning_at_sea, terms }

fn voyage() -> Voyage { Voyage { name: "Bahamas", itinerary: cruise() } }

// Returns the name of the rule that refuses this edit, if any does.
fn broken_rule(role: Role, make_edit: fn(edit State)) -> Text? {
  before = State {}
  var after = copy before, tx = saved_state.fake_tx("someone", Moment.epoch(), role.rank)
  make_edit(edit after)
  saved_state.run_rules(before, after, edit tx)
  tx.broken_rule.map(rule => "{rule}")
}

test "only an officer changes a voyage" {
  role = each(Role.all)
  broken = broken_rule(role, state => state.voyages.put("new", voyage()))
  expect broken == if role is :officer { none } else { "only an officer changes a voyage" }
}

fn add_drafts(edit state: State, count: Int) {
  for i in 0..count {
    state.offers.put(("new", "{i}"), Offer { terms: terms("Facial", morning_at_sea(1)) })
  }
}

test "a voyage has at most 500 offers" {
  expect broken_rule(:staff, state => add_drafts(edit state, 500)) is none
  expect broken_rule(:staff, state => add_drafts(edit state, 501))
    == "A voyage has at most 500 offers."
}
