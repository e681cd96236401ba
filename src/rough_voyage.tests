// Sails a voyage on which anything may change at any time, and after each event checks the rules in
// NOTES.md by what the server shows.
import json { Json }
import sim
import server/scenarios { Reply, anonymous, wait }
import ./itinerary { CallForm, ItineraryForm }
import ./listing { EditionId, Listing }
import ./outlook { Outlook, Period }
import ./samples { after_nassau, between, change, cruise_form, from_clock, morning_at_sea }
import ./scenes { Ship, with_ship }
import ./times { Instant, hour }
import ./timing { Timing }

with scenarios

// `released` is set once the server has said so, and `has_ended` once it has been seen to end.
data Watched { path: Text, timing: Timing, released: Instant? = none, has_ended: Bool = false }
data Printout { id: EditionId, body: Text }
data Observer { ship: Ship, offers: List<Watched> = [], printouts: List<Printout> = [] }

fn decode<T: Json + Owned>(text: Str) -> T {
  json.try_decode<T>(text) else panic("the reply has another form")
}

fn Observer.publish_any(edit self) {
  choices = [
    after_nassau(),
    morning_at_sea(1 + Sim.below(3)),
    between("03T01:15", "01:45"),
    from_clock("02T20:00", 30 * 60),
  ]
  timing = Timing { ..choices[Sim.below(4)], sea_only: Sim.below(2) == 0 }
  path = @ship.draft("Offer", timing)
  reply = @ship.manager.post("{path}/publish", `{"version":1}`)
  expect reply.status()
    == if decode<Outlook>(@ship.staff.get(path).body).reason is none { 200 } else { 409 }
  if reply.status() == 200 { @offers.push(Watched { path, timing }) }
}

fn Observer.print_any(edit self) {
  reply = @ship.print("0{2 + Sim.below(3)}")
  id = EditionId { date: decode<Listing>(reply.body).date, edition: reply.int_at("edition") }
  @printouts.push(Printout { id, body: reply.body })
}

fn alter_anyhow(edit form: ItineraryForm) {
  match Sim.below(3) {
    0 => form.calls[1].canceled = not form.calls[1].canceled
    1 => form.clock_changes = [
      if Sim.below(2) == 0 { change("03T02:00", -60) } else { change("03T01:00", 60) },
    ]
    else => {
      form.calls[1].arrives.at = samples.instant("02T00:00", "-05:00") + Sim.below(60) * hour
      form.calls[1].sails.at = form.calls[1].arrives.at + (1 + Sim.below(12)) * hour
    }
  }
}

fn Observer.act(edit self) {
  match Sim.below(10) {
    0 => @publish_any()
    1 | 2 => @print_any()
    3..=5 => _ = @ship.alter(form => alter_anyhow(edit form))
    6 => if @offers.get(Sim.below(8)) is some(offer) {
      _ = @ship.manager.post("{offer.path}/withdraw", "")
    }
    else => wait(Sim.below(48) * 30m)
  }
}

fn Observer.check_offers(edit self) {
  now = Clock.now().seconds()
  calls = decode<ItineraryForm>(anonymous().get(@ship.voyage).json_at("itinerary")).calls
  is_in_port = calls.any(call => not call.canceled and call.arrives.at <= now < call.sails.at)
  running = anonymous().get("{@ship.voyage}/now")
  for edit offer in @offers {
    reply = @ship.staff.get(offer.path)
    if running.contains(reply.text_at("id")) {
      expect not offer.has_ended
      expect not (offer.timing.sea_only and is_in_port)
      expect not (offer.timing.release is :sailing(_) and calls[1].canceled)
    }

    shown = decode<Outlook>(reply.body)
    if offer.released is some(at) { expect shown.releases?.at == at }
    if shown.releases is some(stamp) and stamp.at <= now {
      offer.released = stamp.at
      if shown.status is :expired | :withdrawn { offer.has_ended = true }
    }

    if offer.timing.release is :ship_time(_) and not offer.timing.sea_only {
      expect shown.reason == :by_manager or shown.hours.size == 1
    }
  }
}

// A passenger who holds an edition is told of exactly the offers whose listing has changed.
fn Observer.check_printouts(self) {
  for printout in @printouts {
    EditionId { date, edition } = printout.id
    expect anonymous().get("{@ship.voyage}/editions/{date}/{edition}").body == printout.body
    printed = decode<Listing>(printout.body)
    current = decode<Listing>(anonymous().get("{@ship.voyage}/listings/{date}").body)
    for offer in @offers {
      is_corrected = current.corrections.any(correction => {
        offer.path.ends_with(correction.entry.value.id) and correction.corrects.has(printout.id)
      })

      has_changed = offer.hours_in(printed) != offer.hours_in(current)
      had_correction = printed.corrections.any(it => offer.path.ends_with(it.entry.value.id))
      if has_changed or not had_correction { expect is_corrected == has_changed }
    }
  }
}

fn Watched.hours_in(self, listing: Listing) -> List<Period>? {
  listing.offers.first_where(entry => @path.ends_with(entry.id))?.hours
}

test "the rules hold however the voyage goes" (_seed: u64) {
  set_time_limit(5m)
  with_ship(cruise_form(), ship => {
    var observer = Observer { ship }
    for _ in 0..4 { observer.publish_any() }
    for _ in 0..20 {
      observer.act()
      observer.check_offers()
      observer.check_printouts()

      // Saving the same itinerary again moves nothing.
      expect ship.alter(_ => {}).int_at("offers.size") == 0
    }
  })
}
