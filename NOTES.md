# Notes

## Rules that must always hold
1. An offer is never released twice, even if the clock repeats an hour or the itinerary changes.
2. An offer is never lost because the clock skipped its hour.
3. An offer that's tied to a canceled port is withdrawn.
4. An offer that's for sea time only never runs in port, and does run whenever it's due and the ship is at sea. Putting off the sailing that released it never loses a running or paused one, so long as its rule still means some time at sea to come.
5. A printed listing can always be fetched again, exactly as it was issued.
6. If a printed listing is no longer right, passengers get a correction, which names every other title under which the wrong editions showed the offer.
7. Passengers see only what the manager has published, and no reply to them depends on a draft offer or series.
8. Only staff and the manager write a draft. Only the manager publishes an offer or a series, rewords a published one, or withdraws one by hand. Only an officer changes the itinerary, and that makes offers only from a published series, with its terms.
9. No change makes a rule with a `clock` expiration mean more than its published length and 12 hours.
10. A series never makes or releases two offers for one call or date, whatever the itinerary or the clock does.
11. After publishing and after each change, a series that's published and not full has made an offer for every covered call or date that could have one. It never leaves one out as too long if its plain length is within 18 hours.
12. No series ever causes an officer's change to be refused.
13. Nobody changes the timing of a published offer or series. Rewording never changes whether or when any offer runs, and never makes one.

## Other rules
- A morning at sea is 06:00 to 12:00 on the ship's clock, wholly at sea, even if the ship docks that afternoon. So a clock change that puts an arrival before noon changes the count, and moves offers.
- Whether the clock carries a release past its `clock` time goes by all the changes together. So an hour forward and an hour back, both between a sailing and its release, carry it nowhere.
- Saved offers and series take new timing rules at their voyage's next change. A published length that's already saved stays, by rule 9, and still limits its offer.
- An itinerary change needs no approval. It takes effect at once, corrections included.
- A restored port brings back its offers, if they were never released and their time hasn't passed.
- A date that the date line repeats lasts 48 hours. For a port on the second of its days, time the offer from the arrival. A skipped date doesn't count as a day at sea.
- A saved voyage whose crossing would now be refused has to mend it in its next replacement. Until then, any change of over 720 minutes counts as the date line's day, and the rest of it as an ordinary change.
- The machine's UTC clock is trusted. If it's put back an hour, an offer that expired in that hour runs again.
- An offer that's published after its release time starts at once. One that would never run can't be published.
- A released offer keeps its release time. Its expiration follows a change of itinerary, unless its rule now means a time that doesn't overlap the old one. So one that isn't for sea time runs in port if its sailing is put off after its release.
- A running or paused offer for sea time with a `sailing` release also follows its rule to any later time. It doesn't follow it to one that ended before its release, even when that sailing is put off.
- An offer that was saved before published lengths were kept takes its own from the itinerary as it was then saved. If its port was canceled, that's by the times still listed for the call. If its rule meant no time even so, it takes the first length that a later itinerary gives it.
- An expiration at an arrival or a sailing always follows that call, even for an offer that keeps its time by the rules here. If that leaves the offer no time, it's withdrawn.
- If a change puts all of an unreleased offer's time in the past, the offer keeps the time that it had, even if it's for sea time and that past time was in port. If only its start is past, it's released at once.
- If a change leaves too few days at sea for a published offer, it keeps the time that it had, provided that the ship is at sea at its release. Otherwise it's withdrawn.
- An offer for sea time whose expiration is in port is `paused` from the arrival until then. So it goes on if the ship turns out to be late, or skips the port.
- An offer that has expired, was withdrawn after its release, or was withdrawn by the manager never runs again. Withdrawing it changes nothing.
- An offer for sea time whose whole window is in port is withdrawn, even if a delayed sailing or a clock change is the cause. So is any offer that would expire at an arrival or a sailing before its release.
- A call that's left out of an itinerary, or renamed, counts as canceled.
- Time before the first call or after the last isn't sea time. So a new itinerary that cancels the last call withdraws the offers for sea time on the last leg, and for good if they were running. Skipping or canceling the first call does the same on the first leg.
- Skipping the first of only two calls gets a 400.
- An offer is listed on each date that its hours touch. One that's withdrawn as it runs stays only on the dates that had already ended.
- A date outside the voyage has no listing, unless it has an offer or an edition.
- A correction stays after a reprint, since a passenger may still hold the old edition. It goes once that edition is right again.
- If a call that's entered late leaves an expired offer with no time at sea, its correction says that it was withdrawn.
- A printed time is corrected if either its real time or its ship time changes.
- A printed title or text is corrected if the offer's is now different, by rule 6. That includes one in a printed correction, unless it said that the offer was withdrawn.
- A printed correction shows an offer under its `title`, and not under its `printed_titles`. So those aren't carried on to the correction of that edition.
- If some editions have an offer's old words and others its wrong hours, it gets one correction, whose kind goes by the hours. A withdrawn offer's correction is always `withdrawn`.
- A rewording to the same words still raises the `version`.
- If a clock change puts an arrival at 11:00, that's no longer a morning at sea, so a series' unreleased offer for it is withdrawn as `not_at_sea`. The port takes it away, and not the repeated hour.
- If the clock is changed to skip the whole `part` of a date that already has a series' offer, none of that part is in port. So the offer isn't `not_at_sea`, and runs from the jump.
- A series' offer stays if its call becomes the first or the last, and follows the rules for any offer.
- A series makes no offer for a date outside the years 2000 to 2999, which no `ship_time` release can name.
- A series' offer starts at `version` 1, whatever the series' own. In `…/offers`, a series' offers are together, in the order made.
- The reply to a change lists the offers that it makes after those that it alters, and says nothing of a draft series.
- A manager may remove any account but their own.
