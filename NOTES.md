# Notes

## Rules that must always hold
1. An offer is never released twice, even if the clock repeats an hour or the itinerary changes.
2. An offer is never lost because the clock skipped its hour.
3. An offer that's tied to a canceled port is withdrawn.
4. An offer that's for sea time only never runs in port, and does run whenever it's due and the ship is at sea. Putting off the sailing that released it never loses a running or paused one, so long as its rule still means some time at sea to come.
5. A printed listing can always be fetched again, exactly as it was issued.
6. If a printed listing is no longer right, passengers get a correction, which names every other title under which the wrong editions showed the offer.
7. Passengers see only what the manager has published, and no reply to them depends on a draft offer or series.
8. Only staff and the manager write a draft. Only the manager publishes an offer or a series, rewords a published one, or withdraws one by hand. Only an officer changes the itinerary, and that makes offers only from a published series, with its terms.
9. No change makes a rule with a `clock` expiration mean more than its published length and 12 hours.
10. A series never makes or releases two offers for one call or date, whatever the itinerary or the clock does.
11. After publishing and after each change, a series that's published and not full has made an offer for every covered call or date that could have one. It never leaves one out as too long if its plain length is within 18 hours.
12. No series ever causes an officer's change to be refused.
13. Nobody changes the timing of a published offer or series. Rewording never changes whether or when any offer runs, and never makes one.

## Other rules

### Sea time and the clock
- A morning at sea counts even if the ship docks that afternoon. A clock change that puts the arrival before noon takes that morning away, as a port would, and so moves or withdraws offers.
- Time before the first call or after the last isn't sea time. So canceling either call withdraws the offers for sea time on its leg, and for good if they were running.
- A date that the date line skips doesn't count as a day at sea.
- Whether the clock carries a release past its `clock` time goes by all the changes together. So an hour forward and an hour back, both between a sailing and its release, carry it nowhere.

### Publishing, rewording and withdrawing
- An offer that's published after its release time starts at once. One that would never run can't be published.
- Withdrawing an offer that's already over changes nothing.
- A rewording to the same words still raises the `version`.

### Changes of itinerary
- A call that's left out of an itinerary counts as canceled.
- Skipping the first of only two calls gets a 400.
- A restored port brings back its offers, if they were never released and their time hasn't passed.
- A released offer's expiration follows a change, unless its rule now means a time that doesn't overlap the old one. So one that isn't for sea time runs in port if its sailing is put off after its release. One for sea time with a `sailing` release also follows its rule to any later time, but never to one that ended before its release.
- An expiration at an arrival or a sailing always follows that call, even for an offer that keeps its time by the rules here. If that leaves the offer no time after its release, it's withdrawn.
- If a change puts all of an unreleased offer's time in the past, the offer keeps the time that it had, even if it's for sea time and that past time was in port. If only its start is past, it's released at once.
- If a change leaves too few days at sea for a published offer, it keeps the time that it had, provided that the ship is at sea at its release. Otherwise it's withdrawn.
- An offer for sea time whose expiration is in port is `paused` from the arrival until then, so it goes on if the ship turns out to be late, or skips the port. One whose whole window is in port is withdrawn, even if a delayed sailing or a clock change is the cause.
- The reply to a change lists the offers that it makes after those that it alters, and says nothing of a draft series.

### Series
- If the clock is changed to skip the whole `part` of a date that already has a series' offer, none of that part is in port. So the offer isn't `not_at_sea`, and runs from the jump.
- A series' offer stays if its call becomes the first or the last, and follows the rules for any offer.
- A series makes no offer for a date outside the years 2000 to 2999, which no `ship_time` release can name.
- In `…/offers`, a series' offers are together, in the order made.

### Listings and corrections
- An offer is listed on each date that its hours touch.
- A date outside the voyage has no listing, unless it has an offer or an edition.
- A correction stays after a reprint, since a passenger may still hold the old edition. It goes once that edition is right again.
- A printed time is corrected if either its real time or its ship time changes.
- The words in a printed correction are corrected too, unless it said that the offer was withdrawn. It counts as showing the offer under its `title` alone, so its `printed_titles` aren't carried on.
- If some editions have an offer's old words and others its wrong hours, the kind of its one correction goes by the hours.
- A withdrawn offer's correction is always `withdrawn`. So is an expired one's, if a call that's entered late leaves it no time at sea.

### The crew
- A manager may remove any account but their own.

### Old data
- Saved offers and series take new timing rules at their voyage's next change. A published length that's already saved stays, by rule 9, and still limits its offer.
- An offer that was saved before published lengths were kept takes its own from the itinerary as it was then saved. If its port was canceled, that's by the times still listed for the call. If its rule meant no time even so, it takes the first length that a later itinerary gives it.
- A saved voyage whose crossing would now be refused has to mend it in its next replacement. Until then, any change of over 720 minutes counts as the date line's day, and the rest of it as an ordinary change.
