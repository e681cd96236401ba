# Reviews

## 2027-01-08, at 29fe1a5

Two bugs, both seen on the built server, and both at the edge of a clock change. "The cruise" is README.md's.

### Bug 1. A skipped hour stretches a one-hour offer to 24 hours, and a series loses it
**Input.** Add the cruise with Nassau's sailing at `2035-03-04T00:00:00-05:00`. Its clock goes from 02:00 to 03:00 that night. Publish an offer with this timing, and a series like it whose release is `{"type": "each_sailing", "minutes": 120}`:

```json
{"release": {"type": "sailing", "port": "Nassau", "minutes": 120},
 "expiration": {"type": "clock", "at": "03:00"}, "sea_only": true}
```

**Right answer.** Both run on 4 March from 03:00 to 04:00. SPEC.md says that a skipped hour never loses an offer, and README.md that one that's skipped whole runs for its full length from the jump. The program gives just that answer if the clock change is entered after publishing, or if the release is the `ship_time` `2035-03-04T02:00`. With no clock change, both run from 02:00 to 03:00.

**What it did.** The offer is published for 03:00 on 4 March until 03:00 on **5 March**. The series makes its offer for Miami, and none for Nassau. Neither reply has a warning.

### Bug 2. Crossing the date line at 02:00 lists offers on the wrong date, or doubles them
README.md lets a change of a day come at any `at`, and its own example changes the clock at 02:00. Both cases below come out right if the change is at 00:00.

**Input, for a repeated date.** Add this itinerary, and publish the cruise's facial (120 minutes after sailing, until 22:00) for Pago Pago:

```json
{"utc_offset": "+13:00", "clock_changes": [{"at": "2035-03-05T02:00", "minutes": -1440}], "calls": [
  {"port": "Apia", "arrives": "2035-03-04T08:00:00+13:00", "sails": "2035-03-04T17:00:00+13:00"},
  {"port": "Pago Pago", "arrives": "2035-03-04T08:00:00-11:00", "sails": "2035-03-04T17:00:00-11:00"},
  {"port": "Papeete", "arrives": "2035-03-08T08:00:00-11:00", "sails": "2035-03-08T17:00:00-11:00"}]}
```

**Right answer.** The offer runs on 4 March from 19:00 to 22:00, so it's in that date's listing. NOTES.md says that a repeated date is one date with one listing, and that an offer is listed on each date that its hours touch.

**What it did.** `…/listings/2035-03-04` leaves it out. `…/listings/2035-03-05` has it, with its hours dated 4 March. On such a voyage at the present time, `…/now` gave the ship's time as 19:22 on 7 January, while `…/listings/today` was dated 8 January.

**Input, for a skipped date.** A voyage at `-11:00` sails at 17:00 on 1 March 2035, arrives at `2035-03-06T08:00:00+13:00`, and has the change `{"at": "2035-03-03T02:00", "minutes": 1440}`. Publish a series for sea time, with the release `{"type": "each_at_sea", "part": "day", "at": "09:00"}` and a `clock` expiration at 18:00.

**Right answer.** Three offers, on 2, 4 and 5 March. The ship spends three whole days at sea, and NOTES.md says that a skipped date doesn't count as one.

**What it did.** It made four. The one for 3 March runs on 4 March from 02:00 to 11:00, so that date lists the offer twice, and both run from 09:00 to 11:00. An ordinary offer for 09:00 to 18:00 on the second `day` at sea also gets 02:00 to 11:00. A crossing of 1,380 minutes at midnight makes a fourth offer too.

### For the owner to decide
README.md or NOTES.md allows each of these, but each could hurt. All were tried.
- **A delay that's entered late loses a short offer.** An offer for sea time covers the 30 minutes from Nassau's sailing. At 17:45 the officer puts that sailing off to 21:00. The offer stays `expired` with no hours, though the ship never left.
- **A delay that's overestimated can't be undone.** An offer for sea time has a `ship_time` release at 17:30, until 20:00. At 17:45 the sailing is put off to 21:00, and then corrected to 18:00. The offer stays withdrawn, though the ship is at sea for two of its hours.
- **Skipping the first call by mistake ends running offers for good.** At 10:00 on 2 March, skipping Miami gets 200 and withdraws the running blow-dry. Restoring Miami doesn't bring it back. Skipping the last call is refused for this same harm.
- **Correcting a port's name undoes the manager's decisions.** Renaming "Nassau" to "Nassau, Bahamas" withdraws the facial as `port_canceled`. And a series' offer there, which the manager had withdrawn, is made again and scheduled.
- **The date line, even at midnight, upsets an offer for 22:00 to 01:00.** If the date is repeated, the offer runs for 27 hours, and a series makes none for either evening. If the next date is skipped, the offer ends at midnight.
- **`port_day` is a day early for a port on the second of a repeated date's days.** For Pago Pago above, 10:00 on its day is scheduled for when the ship is still in Apia.
- **If the machine's clock is put back, an offer can run for a canceled port, and rewording it panics.** Skip Nassau at 22:10 on 3 March, and put the machine's clock back an hour. The facial is `running`, and rewording it panics with "the offer's port is canceled".
- **A correction doesn't give the title that was printed,** which is the open question in NOTES.md.

### What else was tried, with nothing found
Cases that need time to pass were run as scenes, in a copy that isn't committed.
- Rewording: odd, blank and longest text, twelve callers with one version, at the expiration, back to the first words, and a series across printings, a restored port and a kill.
- Years 0 to 9999, odd offsets, a leap second, 24:00, unknown and repeated fields, and paging through voyages.
- A repeated and a reused `Idempotency-Key`, and an edition's bytes after a kill.
- Two managers removing each other at once, a manager removing their own account, and an old token after a new password.
- 120 days with 500 offers, 20 reworded series and 500 editions, with every offer corrected. No request took a second, and a restart took 6 s. With the longest texts, and hundreds of reprints that each carry every correction, the server held 3.5 GB. No printing reached the limit of 64 MiB.
