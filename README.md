# Salon Offers on Ship Time

This is an HTTP service that publishes the offers of a cruise ship's salon. The salon plans an offer for a time such as "two hours after sailing" or "the second morning at sea". The service works out when that really is, and keeps it right when the ship skips a port or changes its clocks.

- **Staff** draft the offers.
- **An officer** keeps the itinerary, which lists the port calls and the clock changes.
- **The manager** publishes offers, and prints each day's listing. Each printing is called an *edition*.
- **Passengers** read the listings, and need no account. If an edition is no longer right, they get a correction.

## Running it

Build it with `stet build`, and start it with the first manager's name and password:

    MANAGER_NAME=mia MANAGER_PASSWORD='a long password' tmp/main

It listens on 127.0.0.1:8080 and keeps its data in data/. `HOST`, `PORT` and `DATA` change those, and `HOSTS` lists the names that it answers to.

## A short cruise

This example needs curl and jq. First the manager adds two of the crew, and the officer adds a voyage.

```sh
api=http://127.0.0.1:8080
log_in() { curl -s $api/login -d "name=$1&password=a long password" | jq -r .token; }
post() { curl -s "$api$2" -H "Authorization: Bearer $1" --json "$3"; }

manager=$(log_in mia)
post $manager /crew '{"name": "otto", "password": "a long password", "role": "officer"}'
post $manager /crew '{"name": "sam", "password": "a long password", "role": "staff"}'
officer=$(log_in otto)
staff=$(log_in sam)

voyage=/voyages/$(post $officer /voyages '{"name": "Caribbean", "itinerary": {
  "utc_offset": "-05:00",
  "clock_changes": [{"at": "2035-03-04T02:00", "minutes": 60}],
  "calls": [
    {"port": "Miami", "arrives": "2035-03-01T07:00:00-05:00", "sails": "2035-03-01T17:00:00-05:00"},
    {"port": "Nassau", "arrives": "2035-03-03T08:00:00-05:00", "sails": "2035-03-03T17:00:00-05:00"},
    {"port": "San Juan", "arrives": "2035-03-05T08:00:00-04:00", "sails": "2035-03-05T13:00:00-04:00"}
  ]}}' | jq -r .id)
```

Staff draft an offer for two hours after the ship leaves Nassau. The manager publishes it, and prints that day's edition, which shows it from 19:00 to 22:00.

```sh
offer=$(post $staff $voyage/offers '{"title": "After-sun facial", "text": "20% off", "timing": {
  "release": {"type": "sailing", "port": "Nassau", "minutes": 120},
  "expiration": {"type": "clock", "at": "22:00"},
  "sea_only": true}}' | jq -r .id)
post $manager $voyage/offers/$offer/publish '{"version": 1}'
post $manager $voyage/editions '{"date": "2035-03-03"}'
```

Then the ship has to skip Nassau. Staff preview what that would do, and the officer enters it.

```sh
post $staff $voyage/skip/preview '{"port": "Nassau"}'
post $officer $voyage/skip '{"port": "Nassau"}'
curl -s $api$voyage/editions/2035-03-03/1
curl -s $api$voyage/listings/2035-03-03 | jq '.corrections[0] | del(.id)'
```

The edition is still exactly what was printed, but the day's listing now has a correction to it. The last command shows that, without the offer's id:

```json
{
  "title": "After-sun facial",
  "text": "20% off",
  "sea_only": true,
  "hours": [],
  "change": "withdrawn",
  "reason": "port_canceled",
  "corrects": [
    {
      "date": "2035-03-03",
      "edition": 1
    }
  ]
}
```

## What's proved, and what's only tested

`stet prove --thorough` proves these promises for every itinerary and clock. [The proofs in detail](#the-proofs-in-detail) has the rest, and says where they stop.

- An offer is never released twice. No change moves a release that has happened, or makes an offer that's over run again.
- No skipped or repeated hour makes an offer expire before it starts, unless it expires at an arrival or a sailing.
- No offer is left to run for a canceled port.
- An offer for sea time never runs in port.
- A saved edition is never changed or removed.
- A listing has just the published offers for its date, and one correction for each offer that [an edition is still wrong about](#which-editions-are-corrected).
- A draft makes no difference to any listing.
- Only an officer changes a voyage, only staff and the manager write drafts, and only the manager publishes, rewords or prints.

`stet test --thorough --scripts` runs the tests. These things are only tested:

- Each route passes the proved code the right voyage and time, saves or sends what it returns, and accepts a valid request. The tests sail random voyages, and compare every date's offers and corrections with a plain model.
- An offer that lasts until a time of day expires at exactly the right moment, and the ship's clock follows the officer's changes. Both are compared with a plain model, whose voyages also cross the date line.
- Skipping a port cancels just that call, and is refused for the last one. A preview says what the change would do.
- A series gives its terms to each of its offers, makes them in order, and stops at 200. It never gets an officer's change refused, which is tried with 20 full series on the longest voyage.
- An old `version`, a rewording that isn't allowed and a wrong crossing of the date line each get the right refusal.
- Nothing of a draft reaches passengers by the other public routes, or through publishing, printing or skipping a port. The tests play a scene with the draft and without, and compare the replies.
- Times and replies are read and written correctly, lists are in order, and running offers are shown with the right words. An edition's text is its listing, and is sent byte for byte.
- The crew's accounts work, and what was saved survives a crash.
- Two kinds of old data still work: a voyage with a crossing that's now refused, and an offer whose port was canceled before published lengths were kept.

## Timing an offer

An offer's `timing` has a `release`, which says when it starts, and an `expiration`, which says when it ends. If it's also `sea_only`, the offer is *for sea time*: it waits for the ship to sail, and pauses in each port until it expires.

| `type` | Fields | Means | For |
|-|-|-|-|
| `arrival`, `sailing` | `port`, `minutes` | That many real minutes after it, or before it if negative | both |
| `port_day` | `port`, `days`, `at` | A time of day, that many days after the date of arrival | `release` |
| `at_sea` | `nth`, `part`, `at` | A time in the nth `morning` (06–12), `afternoon` (12–18), `evening` (18–24) or `day` spent wholly at sea | `release` |
| `ship_time` | `at` | A date and time on the ship's clock | `release` |
| `after` | `minutes` | Real minutes after the release | `expiration` |
| `clock` | `at` | The next time that the clock comes to that time of day | `expiration` |

So "the second morning at sea" is `{"type": "at_sea", "nth": 2, "part": "morning", "at": "09:00"}`.

## Keeping the itinerary

The officer enters arrivals and sailings as real times, with any offset, and replies give them in ship time. Each call needs its own name, as in "Miami (return)". A change needs no approval, and takes effect at once, along with its corrections.

A clock change moves the clock by `minutes` when it comes to `at`. A time that the clock repeats means its first showing, and one that it skips means the moment of the jump. An offer that's skipped whole runs for its full length from then.

## Corrections

A correction gives an offer's words and hours as they are now, and names the editions that it `corrects`. Its `change` says that the offer was `added`, `rescheduled`, `reworded` or `withdrawn`. It's `reworded` if only the title or text is wrong, and the other kinds may bring new words too.

If those editions showed the offer under other titles, the correction lists them as `printed_titles`, so that passengers can find the offer on their paper.

## Series

A series repeats an offer at every sailing, arrival or day at sea, and is published once. On the cruise above, where Nassau has been skipped, this makes offers for 2, 3 and 4 March:

```sh
series=$(post $staff $voyage/series '{"title": "Morning blow-dry", "text": "$30", "timing": {
  "release": {"type": "each_at_sea", "part": "morning", "at": "09:00"},
  "expiration": {"type": "clock", "at": "12:00"},
  "sea_only": true}}' | jq -r .id)
post $manager $voyage/series/$series/publish '{"version": 1}'
```

| `release` | Fields | Covers | Each offer's release |
|-|-|-|-|
| `each_sailing` | `minutes` | Each call but the last | `sailing` |
| `each_arrival` | `minutes` | Each call but the first | `arrival` |
| `each_at_sea` | `part`, `at` | Each date that `at_sea` would count | `ship_time` |

Canceled calls don't count. The `expiration` is `after` or `clock`. With `each_arrival` it may also be a `sailing` without a `port`, which means the same call's.

When it's published, and at every change of itinerary, a series makes an offer for each covered call or date that has never had one. It's as if the manager published that offer then. The offer has its own `id`, names its `series`, and is changed, listed and corrected like any other.

If the manager withdraws one of those offers, the series doesn't replace it. Withdrawing the series withdraws all of its offers that aren't over, and it makes no more.

## Rewording

The manager can fix a published offer's words in place:

```sh
post $manager $voyage/offers/$offer/reword '{"version": 1, "title": "Aloe facial", "text": "25% off"}'
```

All three fields are required, and no other is allowed. The offer keeps its id and its times, and its `version` goes up by one. An edition that was printed with other words gets a correction.

Rewording one of a series' offers changes only that one. Rewording the series takes the same fields, and also rewords each of its offers that isn't over, even one that was reworded by itself. Offers that the series makes later have the new words, and start at version 1.

## Routes

Bodies and replies are JSON, and an error is `{"error": code, "message": …}`. In a path, `…` stands for `/voyages/:id`.

| Route | Who | What it does |
|-|-|-|
| `POST /login` | anyone | Gives a token for a `name` and `password` |
| `POST /logout`, `POST /password` | crew | Ends a session, or changes `password` to `new_password` |
| `GET`, `POST /crew`, `DELETE /crew/:id` | manager | Lists, adds and removes accounts |
| `GET /voyages`, `GET …` | anyone | Lists voyages (pass `next` as `?from=` for more), or shows one with its `itinerary` and `revision` |
| `POST /voyages` | officer | Adds a voyage |
| `PUT …/itinerary` | officer | Replaces the `itinerary`, if `revision` is still the current one |
| `POST …/skip` | officer | Cancels the call at `port`. The last one that isn't canceled gets a 409 `last_call`, so replace that in the itinerary |
| `POST …/itinerary/preview`, `POST …/skip/preview` | crew | Gives the same reply as those two, and saves nothing: each offer's `before` and `after`, and the `corrections`. An offer that a series makes has no `before` |
| `GET …/offers`, `GET …/offers/:id` | crew | Shows offers with their `status`, `releases`, `expires` and `hours`, or the `reason` that they don't run |
| `POST …/offers`, `PUT`, `DELETE …/offers/:id` | staff, manager | Adds, rewrites or discards a draft |
| `POST …/offers/:id/publish` | manager | Publishes the draft, if `version` is still the current one. Its timing can't be changed afterward |
| `POST …/offers/:id/reword` | manager | [Rewords](#rewording) a published offer with a new `title` and `text`, if `version` is still the current one |
| `POST …/offers/:id/withdraw` | manager | Withdraws a published offer for good |
| `…/series`, and the paths under it | as for offers | Lists, shows, drafts, rewrites, discards, publishes or withdraws a [series](#series) |
| `POST …/series/:id/reword` | manager | Rewords a published series, and each of its offers that isn't over |
| `GET …/now` | anyone | Shows the ship's time and the offers that are running |
| `GET …/listings/today`, `GET …/listings/:date` | anyone | Shows a date's offers as they stand, with corrections |
| `POST …/editions` | manager | Prints the listing for `date`, as its next edition |
| `GET …/editions`, `GET …/editions/:date/:number` | anyone | Lists the editions, or returns one as it was issued |

## Limits

The service can do the wrong thing for the salon in these cases:

- Putting off a whole call, or briefly saving the wrong itinerary, can leave a released offer running for days, unless the manager withdraws it.
- Skipping the first call, or a delay that's overestimated or entered late, can end an offer for sea time for good.
- A late skip or a short delay can cut an offer to minutes.
- A renamed call loses its offers. A series makes its own again, even if the manager had withdrawn the one for the old name.
- `port_day` is a day early on a repeated date's second day, so time such an offer from the arrival.
- A skipped date that's entered after publishing moves its series' offer onto the next date.
- If the machine's clock is put back, rewording can fail, and an offer that had expired can run again.

It also has these limits on size:

- A voyage may have 120 days, 120 calls and 120 clock changes, in the years 2000 to 2999.
- It may have 500 offers, 20 series and 500 editions. Offers and series of any status count, but a series' offers don't count toward the 500.
- A series that has made 200 offers is `full`, and makes no more.
- A name or a title may have 200 bytes, and an offer's text may have 2,000.
- A listing, a printing, and a change of itinerary or its preview may each use 20 seconds of CPU time and 1 GiB of memory.
- An edition of over 64 MiB is refused. That takes thousands of offers that each run at sea for months, or that have each been printed under dozens of long titles.

## Fine points

### The date line
A clock change of over 720 minutes either way crosses the date line, and must be of exactly 1,440, at 00:00. Any other gets a 400, so enter any other hours as a separate change. A voyage that's already saved with such a change still opens, and its ports can still be skipped.

A date that the date line repeats is one date of 48 hours, with one listing and at most one offer from a series. Every `part` of it is judged by its first day alone. A clock change on its second day is refused, so make that change before the crossing, or after that day.

If the ship crosses after an offer's release, a `clock` expiration goes by the time of day, whatever the date. So 22:00 until 01:00 lasts three hours, crossing either way.

### A clock that goes forward before a release
An offer with an `arrival` or `sailing` release and a `clock` expiration has a *plain length*. That's how long its rule would mean with no clock change at or after that arrival or sailing, or the release if that's earlier.

If the clock's going forward, other than at the date line, carries the release to or past its `clock` time, the rule means its plain length from that release. So if the ship sails at midnight and the clock goes from 02:00 to 03:00, "two hours after sailing, until 03:00" runs from 03:00 to 04:00.

### A late sailing
If a `sea_only` offer with a `sailing` release is running or paused when that sailing is put off, it keeps its release time, and its expiration follows its rule, however long the delay. An offer that's already over stays over.

An offer's *published length* is the real time that its rule meant when the manager published it, counting any that was in port or already past. A draft has none.

If a change of itinerary or clock would make a rule with a `clock` expiration mean more than 12 hours longer than that, it means the published length instead, from its new start. So if sailing slips from 17:00 to 20:00, "two hours after sailing, until 22:00" runs from 22:00 to 01:00. The rules for released offers and sea time then apply to that time, so one that keeps an earlier release can run for longer.

### A series' offers
A series makes no offer that would never run or is too long, though a later change may make it. An offer is too long if it's for a call, its `clock` expiration means over 18 hours, and its plain length is over 18 hours too.

An unreleased offer for a date is withdrawn as `not_at_sea` if a change puts any of its `part` in port or outside the voyage. So in the example, restoring Nassau withdraws the morning of 3 March, and skipping it again in time brings the same offer back.

A series is shown with its `id`, `version`, terms, `status` (`draft`, `published` or `withdrawn`), `full` and `offers`. Those are in the order made, each with its `id`, its `port` or `date`, and its status and times. A draft shows those that publishing would make now, without ids.

### Which editions are corrected
A listing corrects the editions of its own and later dates. It also corrects earlier ones that are wrong about hours from its date on, or that have the wrong words for such hours.

`printed_titles` counts a title whether an edition had it among its offers or its corrections. Each title comes once, in order of date and then edition.

### Refused and repeated requests
A rewording gets a 409 for the first of these that applies:
- It's `draft` if the offer or series isn't published yet.
- It's `over` if the series is withdrawn, or if the offer has expired, or was withdrawn by the manager or after its release. Any other withdrawn offer can be reworded, since it may come back.
- It's `stale` if `version` isn't the current one.

A write that repeats an `Idempotency-Key` header gets its first reply again. It gets a 409 `already_done` instead if it had a password, or if its reply was too large to keep.

## The proofs in detail

### Proved of every route
These are also checked on each change, before it's saved. Each says that no change breaks the rule.
- A release that has happened is never moved, and an offer that's over never runs again.
- No offer is left to run for a canceled port.
- A saved edition is never changed or removed, and a published offer keeps its timing. A published length that has been saved never changes, and nor does the record of the words that an offer was published with.
- Only an officer changes a voyage. Only staff and the manager write an offer or a series. Only the manager publishes either, withdraws a series or prints a listing. The one exception is that an officer's change may add an offer from a series that's already published, with that series' words and timing.
- Staff can't move or withdraw a published offer, and an officer can't withdraw one in the manager's name.
- A published series keeps its timing, a withdrawn one never changes, and a published offer keeps its series and its call or date.
- Only the manager changes the words of a published offer or series, and nobody changes those of an offer that's over. A change that rewords anything adds no offer, and leaves every itinerary, and every offer's times, withdrawal and published length, as they were.

### Proved of the functions that the routes call
These say **when an offer runs,** for every itinerary and clock:
- A ship time means the first real instant at which the clock shows it or later. Each timing rule means the time that the table under [Timing an offer](#timing-an-offer) gives, apart from [two gaps](#where-the-proofs-stop): `clock` expirations, and where a date begins and ends. A part of a date that's repeated at midnight is judged by its first day alone.
- If a change would make a rule with a `clock` expiration mean over 12 hours more than its published length, it means the published length instead. Otherwise the rule isn't shortened. No change moves such an expiration past that limit, except to end the offer at once. The published length is what the rule meant before the first change.
- An offer runs at every instant from its release to its expiration, and at no other. One for sea time runs at just those of them when the ship is at sea.
- When it's published, an offer gets all that's left of its rule's time, or of that time at sea.
- A change of itinerary or clock reschedules each of the voyage's published offers. None loses an instant that it had and that its rule still means, unless it's for sea time and the ship isn't at sea then. An unreleased one follows its rule, or keeps its release if the rule now means the past.
- The exception to that is a series' unreleased offer for a date: if any of its part is in port or outside the voyage, it's withdrawn as `not_at_sea`, unless the manager had withdrawn it.
- A port only pauses any other offer for sea time, so long as the offer still has some time at sea. But a port also changes the count of days at sea, which can move an unreleased `at_sea` offer, or withdraw it if too few are left.
- After any change, an offer for sea time with a `sailing` release runs for all the time at sea that its rule still means, unless it was already over.
- An offer that expires at an arrival or a sailing is never left to run past it. Once it's released, it runs until then whenever it may, unless it's withdrawn by the manager, for a canceled port or for having no time at sea.
- An offer that's tied to a canceled port gets no time to run. If it's published and not yet over, it's withdrawn, and stops at once.

These say **what a series makes,** for every itinerary and clock:
- It never makes an offer for a call or date that already has one of its offers, whatever that one's status.
- After publishing and after each change, a published series with fewer than 200 offers has one for every covered call or date whose offer would run and isn't too long. So it never leaves one out as too long if its plain length is within 18 hours, or if it's for a date.
- It makes offers only while it's published, only for calls and dates that it covers, and with the times that publishing them then would give.
- Withdrawing it withdraws each of its offers that isn't over, and changes no other.
- Rewording it gives each of its offers that isn't over the new words and its next version, and changes no other.

These say **what passengers are told,** for any saved offers and editions:
- The offers that are shown as running are just the published ones that are running. A listing has just the published offers that have hours on its date, less those that were withdrawn before the date ended. A date that has an offer or an edition, or is in the voyage, isn't refused.
- A listing has one correction for each offer that an edition is wrong about, by [the rule above](#which-editions-are-corrected), and no others. The correction gives the offer's words and hours and the right kind of change, and names just the wrong editions. It also names each other title under which those showed the offer, once, in the order that it names them. An edition is judged by the words and hours of the listing that it was printed from.
- Adding, rewriting or discarding a draft offer or series changes nothing in any listing, in its corrections, in what's running, or in a refusal of one of those. It's also proved that no route is public but those marked "anyone" above, and `GET /healthz`.

### Where the proofs stop
Two rules are only partly proved:
- **A `clock` expiration** is only proved to come after the release. Its exact time isn't proved, at a skipped hour, at the date line or anywhere else. The published length relies on that time, and so does whether a series' offer would run, or means over 18 hours. The plain length doesn't, and is proved.
- **A date,** in the proofs, lasts from when the clock first reaches its midnight until it first reaches the next. Listings go by that, and so do days at sea, except that a repeated date's parts end with its first day. So on a voyage that was saved with a crossing that's now refused, an offer can be listed under the next date, and what's left of a skipped date can count as a day at sea. On any voyage, a clock that's put back over midnight doesn't take the date back with it.

The proofs cover the calls that return, so they don't rule out a panic or a request that runs out of time. They take the store's word for what its tables do, and the sign-in's for a caller's role. All of it takes the itinerary's word for where the ship is, and trusts the machine's UTC clock: if that's set back, an offer that had expired can run again.

Nothing hides how long a reply takes, which grows with the number of drafts. An id shows when it was made, so a published offer's shows when it, or its series, was first drafted.

### Checked at run time
The limits of 500 offers, 20 series and 500 editions aren't proved, but are checked on every change. So is the rule that no route at all gives a series a second offer for a call or date.
