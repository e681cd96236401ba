// Sails a voyage on which anything may change at any time, and after each event checks the rules in
// NOTES.md by what the server shows.
import format
import json { Json }
import sim
import server/scenarios { Reply, anonymous, wait }
import ./itinerary { CallForm, ItineraryForm }
import ./listing { Change, EditionId, Entry, Listing }
import ./outlook { Outlook, Period }
import ./samples { after_nassau, between, change, cruise_form, from_clock, morning_at_sea }
import ./scenes { Ship, with_ship }
import ./times { Instant, Stamp, hour }
import ./timing { FromPort, Reason, Timing }

with scenarios

// `released` is set once the server has said so, and `has_ended` once it has been seen to end.
data Watched { path: Text, timing: Timing, released: Instant? = none, has_ended: Bool = false }
data Printout { id: EditionId, body: Text }
data Observer { ship: Ship, offers: List<Watched> = [], printouts: List<Printout> = [] }

fn decode<T: Json + Owned>(text: Str) -> T {
  json.try_decode<T>(text) else panic("the reply has another form")
}

fn Observer.publish_any(edit self) {
  choices = [
    after_nassau(),
    morning_at_sea(1 + Sim.below(3)),
    between("03T01:15", "01:45"),
    from_clock("02T20:00", 30 * 60),
    samples.until_ten(120),
  ]
  var timing = Timing { ..choices[Sim.below(5)], sea_only: Sim.below(2) == 0 }
  if Sim.below(4) == 0 { timing.expiration = :sailing(FromPort { port: "Nassau" }) }
  path = @ship.draft("Offer {@offers.size}", timing)
  reply = @ship.manager.post("{path}/publish", `{"version":1}`)
  expect reply.status()
    == if decode<Outlook>(@ship.staff.get(path).body).reason is none { 200 } else { 409 }
  if reply.status() == 200 { @offers.push(Watched { path, timing }) }
}

fn Observer.print_any(edit self) {
  reply = @ship.print("0{2 + Sim.below(3)}")
  id = EditionId { date: decode<Listing>(reply.body).date, edition: reply.int_at("edition") }
  expect decode<Listing>(reply.body)
    == decode<Listing>(anonymous().get("{@ship.voyage}/listings/{id.date}").body)
  @printouts.push(Printout { id, body: reply.body })
}

fn alter_anyhow(edit form: ItineraryForm) {
  match Sim.below(3) {
    0 => form.calls[1].canceled = not form.calls[1].canceled
    1 => form.clock_changes = [
      if Sim.below(2) == 0 { change("03T02:00", -60) } else { change("03T01:00", 60) },
    ]
    else => {
      form.calls[1].arrives.at = samples.instant("02T00:00", "-05:00") + Sim.below(60) * hour
      form.calls[1].sails.at = form.calls[1].arrives.at + (1 + Sim.below(12)) * hour
    }
  }
}

// There are few choices, so that an offer often goes back to words that it has had.
fn Observer.reword_any(self) {
  index = Sim.below(5)
  offer = @offers.get(index) else return
  before = @ship.staff.get(offer.path)
  title = "{["Offer", "Offer", "Special", "Deal"][Sim.below(4)]} {index}"
  reply = @ship.reword(offer.path, before.int_at("version"), title, "{2 + Sim.below(2)}0% off")

  shown = decode<Outlook>(before.body)
  is_over = shown.status is :expired
    or shown.reason == :by_manager
    or (shown.status is :withdrawn and shown.releases is not none)
  expect reply.status() == if is_over { 409 } else { 200 }
  expect decode<Outlook>(@ship.staff.get(offer.path).body) == shown
}

fn Observer.act(edit self) {
  match Sim.below(10) {
    0 => @publish_any()
    1 | 2 => @print_any()
    3..=5 => _ = @ship.alter(form => alter_anyhow(edit form))
    6 => if @offers.get(Sim.below(8)) is some(offer) {
      _ = @ship.manager.post("{offer.path}/withdraw", "")
    }
    else => wait(Sim.below(48) * 30m)
  }
}

fn Observer.check_offers(edit self) {
  now = Clock.now().seconds()
  calls = decode<ItineraryForm>(anonymous().get(@ship.voyage).json_at("itinerary")).calls
  is_in_port = calls.any(call => not call.canceled and call.arrives.at <= now < call.sails.at)
  is_at_sea = calls[0].sails.at <= now < calls[2].arrives.at and not is_in_port
  running = anonymous().get("{@ship.voyage}/now")
  for edit offer in @offers {
    reply = @ship.staff.get(offer.path)
    if running.contains(reply.text_at("id")) {
      expect not offer.has_ended
      expect not (offer.timing.sea_only and is_in_port)
      expect not (offer.timing.release is :sailing(_) and calls[1].canceled)
      if offer.timing.expiration is :sailing(_) {
        expect not calls[1].canceled and now < calls[1].sails.at
      }
    }

    shown = decode<Outlook>(reply.body)
    is_due =
      shown.reason is none and (shown.releases?.at else now) <= now < (shown.expires?.at else now)
    expect running.contains(reply.text_at("id"))
      == (is_due and (is_at_sea or not offer.timing.sea_only))

    if offer.released is some(at) { expect shown.releases?.at == at }
    if shown.releases is some(stamp) and stamp.at <= now {
      offer.released = stamp.at
      if shown.status is :expired | :withdrawn { offer.has_ended = true }
    }

    if offer.timing.release is :ship_time(_)
        and offer.timing.ports().is_empty()
        and not offer.timing.sea_only {
      expect shown.reason == :by_manager or shown.hours.size == 1
    }
  }
}

// A passenger who holds an edition is told of exactly the offers whose listing has changed.
fn Observer.check_printouts(self) {
  for printout in @printouts {
    EditionId { date, edition } = printout.id
    expect anonymous().get("{@ship.voyage}/editions/{date}/{edition}").body == printout.body
    printed = decode<Listing>(printout.body)
    current = decode<Listing>(anonymous().get("{@ship.voyage}/listings/{date}").body)
    for offer in @offers {
      is_corrected = current.corrections.any(correction => {
        offer.path.ends_with(correction.entry.value.id) and correction.corrects.has(printout.id)
      })

      has_changed = offer.entry_in(printed) != offer.entry_in(current)
      had_correction = printed.corrections.any(it => offer.path.ends_with(it.entry.value.id))
      if has_changed or not had_correction { expect is_corrected == has_changed }
    }
  }
}

fn Watched.entry_in(self, listing: Listing) -> Entry? {
  listing.offers.first_where(entry => @path.ends_with(entry.id))
}

// An offer as the crew are shown it, from which the model below works out every listing.
data Known is Json { id: Text, title: Text, text: Text, outlook: format.Flat<Outlook> }

// This voyage's clock never changes near midnight, so a stamp's own text says what date it's on.
fn day_of(stamp: Stamp) -> Int { "{stamp}"[8..10].to_int() else panic("a stamp has a date") }

fn last_day(period: Period) -> Int { day_of(Stamp { ..period.until, at: period.until.at - 1 }) }

fn Known.hours_on(self, day: Int) -> List<Period> {
  Outlook { status, expires, hours, .. } = @outlook.value
  if status is :withdrawn and expires is some(end) and day_of(end) <= day { return [] }
  hours.filter(period => day_of(period.from) <= day <= last_day(period))
}

// The correction that the listing of that day should have for this offer. The day `begins` by
// the clock as it is now, which may not be the one that an edition was printed by.
fn Known.correction(self, editions: [(EditionId, Listing)], day: Int, begins: Instant) -> Notice? {
  Outlook { status, reason, .. } = @outlook.value
  hours: List<Period> = if status is :withdrawn { [] } else { @outlook.value.hours }
  var notice = Notice { title: @title, text: @text, hours, change: :reworded, reason, corrects: [] }
  for (id, printed) in editions {
    listed = printed.offers.first_where(entry => entry.id == @id)?.hours else []
    var statements: List<(List<Period>, List<Period>)> = [(listed, @hours_on(id.date.day))]
    for earlier in printed.corrections {
      if earlier.entry.value.id == @id { statements.push((earlier.entry.value.hours, hours)) }
    }

    since = if id.date.day < day { begins } else { 0 }
    has_right_hours = statements.all(((said, truth)) => {
      said.filter(it => it.until.at > since) == truth.filter(it => it.until.at > since)
    })

    entries = (printed.offers + printed.corrections.map(it => it.entry.value)).filter(
      entry => entry.id == @id
    )
    has_other_words = entries.any(entry => {
      (entry.title != @title or entry.text != @text) and entry.hours.any(it => it.until.at > since)
    })

    if has_right_hours and not has_other_words { continue }
    notice.corrects.push(id)
    for entry in entries {
      if entry.title != @title { notice.printed_titles.push_unique(entry.title) }
    }

    if has_right_hours { continue }
    if notice.change is :reworded { notice.change = :added }
    if statements.any(((said, _)) => not said.is_empty()) { notice.change = :rescheduled }
  }

  if notice.corrects.is_empty() { return none }
  if not hours.is_empty() { return notice }
  Notice { ..notice, change: :withdrawn, reason: reason else Reason.no_sea_time }
}

data Notice {
  title: Text,
  text: Text,
  hours: List<Period>,
  change: Change,
  reason: Reason?,
  corrects: List<EditionId>,
  printed_titles: List<Text> = [],
}

fn Observer.check_listings(self) {
  offers = decode<List<Known>>(@ship.staff.get("{@ship.voyage}/offers").json_at("offers"))
    .filter(offer => offer.outlook.value.status is not :draft)
  editions = @printouts.sorted_by(it => it.id.date).map(it => (it.id, decode<Listing>(it.body)))
  form = decode<ItineraryForm>(anonymous().get(@ship.voyage).json_at("itinerary"))
  for day in 1..=5 {
    shown = decode<Listing>(@ship.live("0{day}").body)
    expected = offers
      .map(offer => (offer.title, offer.text, offer.hours_on(day)))
      .filter(it => it.2.size > 0)
    expect shown.offers.map(entry => (entry.title, entry.text, entry.hours))
      == expected.sorted_by(((_, _, hours)) => hours[0].from.at)

    notices = shown.corrections.map(it => Notice {
      title: it.entry.value.title,
      text: it.entry.value.text,
      hours: it.entry.value.hours,
      change: it.change,
      reason: it.reason,
      corrects: it.corrects,
      printed_titles: it.printed_titles else [],
    })

    jump = if day > 3 { form.clock_changes.sum(it => it.minutes * 60) } else { 0 }
    begins = samples.instant("0{day}T00:00", "-05:00") - jump
    expect notices == offers.filter_map(offer => offer.correction(editions, day, begins))
  }

  expect anonymous().get("{@ship.voyage}/listings/2027-03-06").status() == 404
}

test "the rules hold however the voyage goes" (_seed: u64) {
  set_time_limit(5m)
  with_ship(cruise_form(), ship => {
    var observer = Observer { ship }

    // These stay drafts, so passengers should see no sign of them.
    for timing in [after_nassau(), morning_at_sea(2), from_clock("01T00:00", 9 * 24 * 60)] {
      _ = ship.draft("Secret", timing)
    }

    for _ in 0..4 { observer.publish_any() }
    for _ in 0..20 {
      observer.act()
      if Sim.below(2) == 0 { observer.reword_any() }
      observer.check_offers()
      observer.check_printouts()
      observer.check_listings()

      // Saving the same itinerary again moves nothing.
      expect ship.alter(_ => {}).int_at("offers.size") == 0
    }
  })
}
