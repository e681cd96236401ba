// Corrections to printed listings. They're worked out at each reading, by comparing what every
// edition says with what's true now, so no change has to remember to issue one.
part of listing

pub type Change = added | rescheduled | reworded | withdrawn

// The entry has all of the offer's hours, whatever their dates. `printed_titles` has the other
// titles that it has in the editions that are corrected, if there are any.
pub data Correction is Json {
  entry: format.Flat<Entry>,
  change: Change,
  reason: Reason?,
  corrects: List<EditionId>,
  printed_titles: List<Text>?,
}

// What an edition says, and the real time that its date now lasts.
data Sheet { id: EditionId, span: Span, listed: Hours, corrected: Hours, reworded: Wordings }

fn sheets_of(
  editions: store.Table<(Text, Date, Int), Edition>,
  voyage_id: Str,
  clock: ShipClock,
) -> List<Sheet> {
  claim every sheet in result {
    editions.row((voyage_id, sheet.id.date, sheet.id.edition)) is some(edition)
      and identical(sheet.listed, edition.listed)
      and identical(sheet.corrected, edition.corrected)
      and identical(sheet.reworded, edition.reworded)
      and sheet.span == clock.span_of(sheet.id.date)
  }

  claim every date: Date {
    every number: Int {
      editions.row((voyage_id, date, number)) is none
        or any sheet in result { sheet.id.date == date and sheet.id.edition == number }
    }
  }

  editions.all().under(voyage_id).keys().map(key => {
    (_, printed_for, number) = key
    (listed, corrected, reworded) = editions.read(key, it => (it.listed, it.corrected, it.reworded))
      else panic("the key was just listed")
    id = EditionId { date: printed_for, edition: number }
    Sheet { id, span: clock.span_of(printed_for), listed, corrected, reworded }
  })
}

// The corrections that a passenger needs on a date. Those are to any edition of that date or a
// later one, and to an earlier one if it's wrong about hours that hadn't ended when this date
// began. That instant is `since`, here and below.
pub fn corrections_on(state: State, voyage_id: Str, date: Date, now: Instant) -> List<Correction> {
  claim if state.voyages.row(voyage_id) is some(voyage) {
    succeeds
      and are_right_corrections(
        result,
        published(state, voyage_id, voyage.itinerary, now),
        sheets_of(state.editions, voyage_id, voyage.itinerary.clock),
        voyage.itinerary.clock.span_of(date).from,
      )
  }

  claim if succeeds { has_each_offer_once(result) }

  itinerary = state.voyage(voyage_id).itinerary
  sheets = sheets_of(state.editions, voyage_id, itinerary.clock)
  since = itinerary.clock.span_of(date).from
  corrections_to(sheets, published(state, voyage_id, itinerary, now), since)
}

fn corrections_to(sheets: [Sheet], offers: [Published], since: Instant) -> List<Correction> {
  proved require have_distinct_ids(offers)
  claim are_right_corrections(result, offers, sheets, since)
  claim has_each_offer_once(result)

  var corrections = List<Correction>()
  for offer in offers {
    if offer.correction(sheets, since) is some(correction) { corrections.push(correction) }
  }

  corrections
}

fn Published.correction(self, sheets: [Sheet], since: Instant) -> Correction? {
  claim (result is none) == every sheet in sheets { sheet.is_right_about(self, since) }
  claim if result is some(correction) { correction.is_right(self, sheets, since) }
  claim every sheet in sheets {
    if sheet.misleads(self, since) {
      result is some(correction) and correction.corrects.has(sheet.id)
    }
  }

  // Whoever holds a wrong edition finds, in the correction, the title that's on their paper.
  claim every sheet in sheets {
    if sheet.mentions(self) and not sheet.is_right_about(self, since) {
      result is some(correction) and correction.names(sheet.words_for(self).title)
    }
  }

  errata = @errata(sheets, since)
  if errata.is_empty() { return none }
  Correction {
    entry: format.Flat(@entry(@all_hours())),
    change: @change_from(errata),
    reason: @reason_for_no_hours(),
    corrects: errata.map(erratum => erratum.sheet.id),
    printed_titles: @printed_titles(errata),
  }
}

// An edition that's wrong about an offer, and how.
data Erratum { sheet: read Sheet, mistake: Mistake }

// `words` means that the hours are right.
type Mistake = hours | words

fn Published.errata(self, sheets: [Sheet], since: Instant) -> List<Erratum> {
  claim identical(
    result.map(it => it.sheet),
    sheets.filter(sheet => not sheet.is_right_about(self, since)),
  )
  claim every it in result {
    (it.mistake is :words) == it.sheet.has_right_hours(self, since)
  }

  var errata = List<Erratum>()
  for sheet in sheets {
    if sheet.mistake_about(self, since) is some(mistake) { errata.push(Erratum { sheet, mistake }) }
  }

  errata
}

fn Published.change_from(self, errata: [Erratum]) -> Change {
  if @all_hours().is_empty() {
    :withdrawn
  } else if errata.any(it => it.mistake is :hours and it.sheet.announces(@id)) {
    :rescheduled
  } else if errata.any(it => it.mistake is :hours) {
    :added
  } else {
    :reworded
  }
}

// An offer that has expired keeps its schedule, and so has no reason of its own, but a call that's
// entered late can take all of its time at sea.
fn Published.reason_for_no_hours(self) -> Reason? {
  if @all_hours().is_empty() { @outlook.reason else Reason.no_sea_time } else { none }
}

fn Published.printed_titles(self, errata: [Erratum]) -> List<Text>? {
  claim has_each_once(result else [], @other_titles_in(errata.map(it => it.sheet)))
  claim result?.size != 0

  titles = errata.filter_map(it => it.sheet.other_title(self))
  prove titles == @other_titles_in(errata.map(it => it.sheet))
  if titles.is_empty() { none } else { without_repeats(titles) }
}

fn without_repeats(titles: [Text]) -> List<Text> {
  claim has_each_once(result, titles)

  var firsts = List<Text>()
  for done, title in titles {
    invariant has_each_once(firsts, titles[..done])

    if not firsts.has(title) { firsts.push(title) }
  }

  firsts
}

fn Published.all_hours(self) -> [Period] {
  if @outlook.status is :withdrawn { [] } else { @outlook.hours }
}

// An edition's own corrections can go out of date too, as when a canceled port is restored.
fn Sheet.mistake_about(self, offer: Published, since: Instant) -> Mistake? {
  claim (result is none) == @is_right_about(offer, since)
  claim (result is some(:hours)) == not @has_right_hours(offer, since)
  claim if @misleads(offer, since) { result is not none }

  listed: [Period] = @listed.get(offer.id) else []
  if @mistimes(listed, offer.hours_on(@span), since) { return :hours }

  corrected = @corrected.get(offer.id)
  if corrected is some(said) and @mistimes(said, offer.all_hours(), since) { return :hours }

  is_promised = @still_promises(listed, since) or @still_promises(corrected else [], since)
  if is_promised and @misquotes(offer) { :words } else { none }
}

// An earlier date's edition only matters for the periods that hadn't ended by `since`.
fn Sheet.is_earlier(self, since: Instant) -> Bool { @span.from < since }

fn Sheet.mistimes(self, printed: [Period], actual: [Period], since: Instant) -> Bool {
  if printed == actual { return false }
  if not @is_earlier(since) { return true }
  printed.filter(period => period.until.at > since)
    != actual.filter(period => period.until.at > since)
}

fn Sheet.still_promises(self, printed: [Period], since: Instant) -> Bool {
  if not @is_earlier(since) { return not printed.is_empty() }
  printed.any(period => period.until.at > since)
}

fn Sheet.announces(self, id: Str) -> Bool {
  @listed.has(id) or (@corrected.get(id) is some(hours) and not hours.is_empty())
}

// The words that it has for the offer, if it mentions it. Returns none if the offer has never been
// reworded.
fn Sheet.printed_words(self, offer: Published) -> read Words? {
  claim if result is none { @words_for(offer) == offer.terms.words() }
  claim if result is some(words) { words == @words_for(offer) }

  @reworded.get(offer.id) else offer.published_words
}

fn Sheet.misquotes(self, offer: Published) -> Bool {
  claim result == (@words_for(offer) != offer.terms.words())

  printed = @printed_words(offer) else return false
  printed.title != offer.terms.title or printed.text != offer.terms.text
}

// The title under which it lists or corrects the offer, unless that's the offer's title now.
fn Sheet.other_title(self, offer: Published) -> Text? {
  claim (result is none) == (not @mentions(offer) or @words_for(offer).title == offer.terms.title)
  claim if result is some(title) { title == @words_for(offer).title }

  printed = try @printed_words(offer)
  is_shown = @listed.has(offer.id) or @corrected.has(offer.id)
  if is_shown and printed.title != offer.terms.title { printed.title } else { none }
}
