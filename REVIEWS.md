# Reviews

Bugs 1 to 4 have since been fixed. So have three of the points for the owner: the printed title, 22:00 to 01:00 at the date line, and the all-day series.

## 2027-01-08, at 29fe1a5

Two bugs, both seen on the built server, and both at the edge of a clock change. "The cruise" is README.md's.

### Bug 1. A skipped hour stretches a one-hour offer to 24 hours, and a series loses it
**Input.** Add the cruise with Nassau's sailing at `2035-03-04T00:00:00-05:00`. Its clock goes from 02:00 to 03:00 that night. Publish an offer with this timing, and a series like it whose release is `{"type": "each_sailing", "minutes": 120}`:

```json
{"release": {"type": "sailing", "port": "Nassau", "minutes": 120},
 "expiration": {"type": "clock", "at": "03:00"}, "sea_only": true}
```

**Right answer.** Both run on 4 March from 03:00 to 04:00. SPEC.md says that a skipped hour never loses an offer, and README.md that one that's skipped whole runs for its full length from the jump. The program gives just that answer if the clock change is entered after publishing, or if the release is the `ship_time` `2035-03-04T02:00`. With no clock change, both run from 02:00 to 03:00.

**What it did.** The offer is published for 03:00 on 4 March until 03:00 on **5 March**. The series makes its offer for Miami, and none for Nassau. Neither reply has a warning.

### Bug 2. Crossing the date line at 02:00 lists offers on the wrong date, or doubles them
README.md lets a change of a day come at any `at`, and its own example changes the clock at 02:00. Both cases below come out right if the change is at 00:00.

**Input, for a repeated date.** Add this itinerary, and publish the cruise's facial (120 minutes after sailing, until 22:00) for Pago Pago:

```json
{"utc_offset": "+13:00", "clock_changes": [{"at": "2035-03-05T02:00", "minutes": -1440}], "calls": [
  {"port": "Apia", "arrives": "2035-03-04T08:00:00+13:00", "sails": "2035-03-04T17:00:00+13:00"},
  {"port": "Pago Pago", "arrives": "2035-03-04T08:00:00-11:00", "sails": "2035-03-04T17:00:00-11:00"},
  {"port": "Papeete", "arrives": "2035-03-08T08:00:00-11:00", "sails": "2035-03-08T17:00:00-11:00"}]}
```

**Right answer.** The offer runs on 4 March from 19:00 to 22:00, so it's in that date's listing. NOTES.md says that a repeated date is one date with one listing, and that an offer is listed on each date that its hours touch.

**What it did.** `…/listings/2035-03-04` leaves it out. `…/listings/2035-03-05` has it, with its hours dated 4 March. On such a voyage at the present time, `…/now` gave the ship's time as 19:22 on 7 January, while `…/listings/today` was dated 8 January.

**Input, for a skipped date.** A voyage at `-11:00` sails at 17:00 on 1 March 2035, arrives at `2035-03-06T08:00:00+13:00`, and has the change `{"at": "2035-03-03T02:00", "minutes": 1440}`. Publish a series for sea time, with the release `{"type": "each_at_sea", "part": "day", "at": "09:00"}` and a `clock` expiration at 18:00.

**Right answer.** Three offers, on 2, 4 and 5 March. The ship spends three whole days at sea, and NOTES.md says that a skipped date doesn't count as one.

**What it did.** It made four. The one for 3 March runs on 4 March from 02:00 to 11:00, so that date lists the offer twice, and both run from 09:00 to 11:00. An ordinary offer for 09:00 to 18:00 on the second `day` at sea also gets 02:00 to 11:00. A crossing of 1,380 minutes at midnight makes a fourth offer too.

### For the owner to decide
README.md or NOTES.md allows each of these, but each could hurt. All were tried.
- **A delay that's entered late loses a short offer.** An offer for sea time covers the 30 minutes from Nassau's sailing. At 17:45 the officer puts that sailing off to 21:00. The offer stays `expired` with no hours, though the ship never left.
- **A delay that's overestimated can't be undone.** An offer for sea time has a `ship_time` release at 17:30, until 20:00. At 17:45 the sailing is put off to 21:00, and then corrected to 18:00. The offer stays withdrawn, though the ship is at sea for two of its hours.
- **Skipping the first call by mistake ends running offers for good.** At 10:00 on 2 March, skipping Miami gets 200 and withdraws the running blow-dry. Restoring Miami doesn't bring it back. Skipping the last call is refused for this same harm.
- **Correcting a port's name undoes the manager's decisions.** Renaming "Nassau" to "Nassau, Bahamas" withdraws the facial as `port_canceled`. And a series' offer there, which the manager had withdrawn, is made again and scheduled.
- **The date line, even at midnight, upsets an offer for 22:00 to 01:00.** If the date is repeated, the offer runs for 27 hours, and a series makes none for either evening. If the next date is skipped, the offer ends at midnight.
- **`port_day` is a day early for a port on the second of a repeated date's days.** For Pago Pago above, 10:00 on its day is scheduled for when the ship is still in Apia.
- **If the machine's clock is put back, an offer can run for a canceled port, and rewording it panics.** Skip Nassau at 22:10 on 3 March, and put the machine's clock back an hour. The facial is `running`, and rewording it panics with "the offer's port is canceled".
- **A correction doesn't give the title that was printed,** which is the open question in NOTES.md.

### What else was tried, with nothing found
Cases that need time to pass were run as scenes, in a copy that isn't committed.
- Rewording: odd, blank and longest text, twelve callers with one version, at the expiration, back to the first words, and a series across printings, a restored port and a kill.
- Years 0 to 9999, odd offsets, a leap second, 24:00, unknown and repeated fields, and paging through voyages.
- A repeated and a reused `Idempotency-Key`, and an edition's bytes after a kill.
- Two managers removing each other at once, a manager removing their own account, and an old token after a new password.
- 120 days with 500 offers, 20 reworded series and 500 editions, with every offer corrected. No request took a second, and a restart took 6 s. With the longest texts, and hundreds of reprints that each carry every correction, the server held 3.5 GB. No printing reached the limit of 64 MiB.

## 2027-01-08, second review, at 635cfa8

Two more bugs, both seen on the built server. They're numbered on from those above.

### Bug 3. A repeated hour costs a series a whole day's offer
**Input.** Add the cruise, with `{"at": "2035-03-03T02:00", "minutes": -60}` as its only clock change. Publish a series with this timing:

```json
{"release": {"type": "each_at_sea", "part": "day", "at": "08:00"},
 "expiration": {"type": "clock", "at": "02:00"}, "sea_only": true}
```

**Right answer.** Offers for 2 and 4 March, which are both spent wholly at sea. SPEC.md says that a repeated hour never loses an offer, and no port plays a part here. The program gives both if the clock change is entered after publishing, with the first running until 02:00 on the new clock.

**What it did.** It made only the offer for 4 March, with no warning, and saving the itinerary again doesn't make the other. The same happens to 06:00 until 00:00 if the clock goes back at midnight.

Two of the owner's rules meet here. README.md refuses a series' offer that "means over 18 hours", and this one is 18 hours on the ship's clock but 19 in real time. I count it as a bug because SPEC.md makes no exception.

### Bug 4. A date that's repeated at midnight loses its evening at sea
**Input.** Use Bug 2's itinerary from Apia, but with its clock change at midnight, `2035-03-05T00:00`. Publish a series with this timing, and an offer like it whose release is `{"type": "at_sea", "nth": 1, "part": "evening", "at": "19:00"}`:

```json
{"release": {"type": "each_at_sea", "part": "evening", "at": "19:00"},
 "expiration": {"type": "clock", "at": "22:00"}, "sea_only": true}
```

**Right answer.** Both run on 4 March from 19:00 to 22:00. README.md says that an evening is from 18:00 to 24:00. The ship sails at 17:00 on each of the two days called 4 March, so it's at sea for all of those hours, on either showing.

**What it did.** The series made offers only for 5, 6 and 7 March, and "the first evening at sea" was scheduled for 5 March. Publishing one for the fourth evening got 409 `too_few_sea_days`. If the clock change is entered after publishing, the series' offer for 4 March is withdrawn as `not_at_sea`, and passengers get that correction. README.md's gap for dates leaves out a crossing at midnight, so it doesn't cover this.

### For the owner to decide
README.md or NOTES.md allows each of these, but each could hurt. All were tried, on a cruise moved to the present where the time matters.
- **Putting off a whole call can give away a day of discounts.** An offer for sea time covers the two hours from Nassau's sailing, at 11:00. At 11:59 the officer moves that call to the next day. The offer runs on for 18 hours at sea, and then for two more after the sailing. One that expires an hour before sailing likewise runs through the night.
- **The wrong itinerary, saved for a moment, releases offers for good.** Save this week's itinerary on next week's voyage while the ship is in Nassau, and put the right one back at once. Next week's seven-hour offer in Nassau stays `running`, and in `…/now`, with seven days to go.
- **A skip can cut an offer to a minute.** "The second morning at sea" is for 09:00 to 12:00 on 4 March. Skip Nassau at 11:59 on 3 March, and it runs for that minute and not on 4 March. Restoring Nassau withdraws it for good.
- **A shorter delay can hurt more than a longer one.** With Nassau's sailing put off to 19:55, the facial runs for five minutes. At 20:00 it gets its three hours.
- **A new price can be announced as an added offer.** Print 3 March, skip Nassau, print again, restore Nassau and reword the facial. The correction to edition 1 says `added`, so its holder may take it for a second offer, beside the one at the old price.
- **A skipped date that's entered after publishing doubles a series' offer,** even at midnight. With a daily offer for 08:00 to 20:00, the skipped date's runs from 00:00 to 12:00 on the next date, and overlaps that date's own.
- **An all-day series makes nothing.** One for 00:00 until 23:59 is published with a 200 and no offers, and no reason is given.

### What else was tried, with nothing new found
- Upgrading data that three earlier versions had saved, with 500 offers, a skipped port and reprints. Editions kept their bytes, and limits, published lengths and rewording worked on the old rows. The earlier versions wouldn't start on the upgraded data, and left it usable.
- A data file cut short, altered or removed, and a second server on the same folder. The server either had every edition or refused to start.
- Nine callers printing, skipping and restoring at once, through ten kills.
- 12,000 random timing rules on 400 voyages with clock changes of up to two hours, against a separate model of README.md. Four differed, all in counting an evening that the clock returns to after midnight, which is the gap for dates that README.md names. On each voyage, saving the itinerary as shown changed nothing, a preview matched its skip, and restoring the port undid it.
- Odd crew names and ids, one voyage's offer under another's path, another caller's `Idempotency-Key`, and odd ship times and numbers.
- Twelve passengers at once on the largest voyage, whose listing reached 28 MB.
