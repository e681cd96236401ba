// What a listing has to say, for the claims in listing.stet and corrections.stet.
part of listing

spec fn touches(period: Period, date: Span) -> Bool {
  max(period.from.at, date.from) < min(period.until.at, date.until)
}

// The hours that a listing of that date should give for the offer.
spec fn Published.due_on(self, date: Span) -> [Period] {
  is_gone = @outlook.status is :withdrawn and (@outlook.expires?.at else date.until) < date.until
  if is_gone { [] } else { @outlook.hours.filter(period => touches(period, date)) }
}

// The hours that a correction should give for it.
spec fn Published.standing_hours(self) -> [Period] {
  if @outlook.status is :withdrawn { [] } else { @outlook.hours }
}

spec fn Entry.shows(self, offer: Published, hours: [Period]) -> Bool {
  @id == offer.id
    and @title == offer.terms.title
    and @text == offer.terms.text
    and @sea_only == offer.terms.timing.sea_only
    and @hours == hours
}

// An earlier date's edition only matters for the hours that hadn't ended by `since`.
spec fn Sheet.agrees(self, said: [Period], truth: [Period], since: Instant) -> Bool {
  if @span.from >= since { return said == truth }
  said.filter(period => period.until.at > since) == truth.filter(period => period.until.at > since)
}

spec fn Sheet.is_right_about(self, offer: Published, since: Instant) -> Bool {
  @has_right_hours(offer, since) and @has_right_words(offer, since)
}

spec fn Sheet.has_right_hours(self, offer: Published, since: Instant) -> Bool {
  @agrees(@listed.get(offer.id) else [], offer.due_on(@span), since)
    and if @corrected.get(offer.id) is some(said) {
      @agrees(said, offer.standing_hours(), since)
    } else {
      true
    }
}

spec fn Sheet.mentions(self, offer: Published) -> Bool {
  @listed.has(offer.id) or @corrected.has(offer.id)
}

// The words that it has for the offer, if it mentions it. `printing.issue` claims that they're the
// ones that were printed.
spec fn Sheet.words_for(self, offer: Published) -> Words {
  @reworded.get(offer.id) else offer.published_words else offer.terms.words()
}

// The words only matter if it gives the offer some hours that do.
spec fn Sheet.has_right_words(self, offer: Published, since: Instant) -> Bool {
  promised = (@listed.get(offer.id) else []) + (@corrected.get(offer.id) else [])
  @words_for(offer) == offer.terms.words()
    or every period in promised { @span.from < since and period.until.at <= since }
}

spec fn Sheet.tells_of_wrong_hours(self, offer: Published, since: Instant) -> Bool {
  (@listed.has(offer.id) or (@corrected.get(offer.id) else []).size > 0)
    and not @has_right_hours(offer, since)
}

// The harm that corrections prevent: whoever holds the edition turns up for hours that the offer
// doesn't have, or expecting another title or price, or misses some hours that it has on that date.
spec fn Sheet.misleads(self, offer: Published, since: Instant) -> Bool {
  listed = @listed.get(offer.id) else []
  promised = listed + (@corrected.get(offer.id) else [])
  said = @words_for(offer)
  is_as_said = said.title == offer.terms.title and said.text == offer.terms.text
  (any period in promised {
    period.until.at > since and not (offer.outlook.hours.has(period) and is_as_said)
  })
    or any period in offer.standing_hours() {
      period.until.at > since and touches(period, @span) and not listed.has(period)
    }
}

spec fn Correction.names(self, title: Text) -> Bool {
  @entry.value.title == title or (@printed_titles else []).has(title)
}

// The title of each sheet that gives the offer another than it has now.
spec fn Published.other_titles_in(self, sheets: [Sheet]) -> [Text] {
  sheets
    .filter(sheet => sheet.mentions(self) and sheet.words_for(self).title != @terms.title)
    .map(sheet => sheet.words_for(self).title)
}

// Whether `titles` has each of `all` once, in the order that they first come.
spec fn has_each_once(titles: [Text], all: [Text]) -> Bool {
  (every title in all { titles.has(title) })
    and (every title in titles { all.has(title) })
    and every j in 0..titles.size {
      every i in 0..j { (all.find(titles[i]) else 0) < (all.find(titles[j]) else 0) }
    }
}

// Whether it gives the offer's hours and the right kind of change, and names just the editions that
// are wrong and their other titles for it.
spec fn Correction.is_right(self, offer: Published, sheets: [Sheet], since: Instant) -> Bool {
  wrong = sheets.filter(sheet => not sheet.is_right_about(offer, since))
  has_right_change = if offer.standing_hours().is_empty() {
    @change is :withdrawn and @reason == (offer.outlook.reason else Reason.no_sea_time)
  } else if any sheet in wrong { sheet.tells_of_wrong_hours(offer, since) } {
    @change is :rescheduled and @reason is none
  } else if any sheet in wrong { not sheet.has_right_hours(offer, since) } {
    @change is :added and @reason is none
  } else {
    @change is :reworded and @reason is none
  }

  has_right_change
    and @entry.value.shows(offer, offer.standing_hours())
    and wrong.size > 0
    and @corrects == wrong.map(sheet => sheet.id)
    and has_each_once(@printed_titles else [], offer.other_titles_in(wrong))
    and @printed_titles?.size != 0
}

// Each correction is right, and no offer that needs one is left without.
spec fn are_right_corrections(
  corrections: [Correction],
  offers: [Published],
  sheets: [Sheet],
  since: Instant,
) -> Bool {
  (every correction in corrections {
    any offer in offers { correction.is_right(offer, sheets, since) }
  })
    and every offer in offers {
      (every sheet in sheets { sheet.is_right_about(offer, since) })
        or any correction in corrections { correction.is_right(offer, sheets, since) }
    }
}

// The entries are for just the offers that have hours on that date.
spec fn are_right_entries(entries: [Entry], offers: [Published], date: Span) -> Bool {
  (every entry in entries {
    entry.hours.size > 0 and any offer in offers { entry.shows(offer, offer.due_on(date)) }
  })
    and every offer in offers {
      offer.due_on(date).is_empty()
        or any entry in entries { entry.shows(offer, offer.due_on(date)) }
    }
}

spec fn has_each_offer_once(corrections: [Correction]) -> Bool {
  every j in 0..corrections.size {
    every i in 0..j {
      corrections[i].entry.value.id != corrections[j].entry.value.id
    }
  }
}

spec fn have_distinct_ids(offers: [Published]) -> Bool {
  every j in 0..offers.size {
    every i in 0..j { offers[i].id != offers[j].id }
  }
}
