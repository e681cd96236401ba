// What a schedule has to be, for the claims in schedule.stet.
part of schedule

// Whether, from now on, it runs whenever it may in that span, and never outside it. It lasts to the
// end of the span even if that's in port, since the ship may turn out to be at sea then.
spec fn Schedule.runs_for_rest_of(
  self,
  span: Span,
  timing: Timing,
  itinerary: Itinerary,
  now: Instant,
) -> Bool {
  lasts = if self is :set(window) { max(window.until, now) == max(span.until, now) } else { true }
  lasts and every at: Instant {
    if now <= at {
      @runs_at(at, timing, itinerary) == (span.has(at) and timing.may_run_at(at, itinerary))
    }
  }
}

// Whether that can be a reason for an offer with this timing. The claims on `new` and `revised` say
// when it really is one.
spec fn is_fair(reason: Reason, timing: Timing, itinerary: Itinerary) -> Bool {
  match reason {
    :port_canceled => timing.is_tied_to_canceled_port(itinerary)
    :too_few_sea_days => timing.release is :at_sea(_)
    :expires_before_release => timing.expiration is :arrival(_) | :sailing(_)
    :no_sea_time => timing.sea_only
    :time_passed | :by_manager | :not_at_sea => false
  }
}

// One call of `Schedule.revised`. Each method below is one of its claims, in the same order.
spec data Rescheduling {
  before: Schedule,
  after: Schedule,
  timing: Timing,
  itinerary: Itinerary,
  now: Instant,
  length: Seconds?,
}

spec fn Rescheduling.runs_for_rest_of(self, span: Span) -> Bool {
  @after.runs_for_rest_of(span, @timing, @itinerary, @now)
}

// It's withdrawn if the rule's time is to come, and all in port, and keeps its release if the
// rule's hours have all passed.
spec fn Rescheduling.follows_rule_if_unreleased(self) -> Bool {
  if not @before.is_released(@now)
      and not @before.is_over(@now)
      and @timing.bounded_window(@itinerary, @length) returns wanted {
    if any at: Instant {
      @now <= at and wanted.has(at) and @timing.may_run_at(at, @itinerary)
    } {
      @runs_for_rest_of(wanted)
    } else if @now < wanted.until and not @itinerary.has_sea_time(wanted) {
      @after is :withdrawn(:no_sea_time)
    } else if @before is :set(had) {
      @runs_for_rest_of(keeping_release(had, @timing, @itinerary))
    } else {
      @after == @before
    }
  }
}

spec fn Rescheduling.runs_on_if_released(self) -> Bool {
  if @before is :set(had)
      and had.has(@now)
      and @timing.bounded_window(@itinerary, @length) returns wanted {
    kept = keeping_release(had, @timing, @itinerary)
    waits = @timing.sea_only and @timing.release is :sailing(_) and had.from < wanted.from
    until = if wanted.overlaps(had) or waits { wanted.until } else { kept.until }
    @runs_for_rest_of(Span { ..had, until })
  }
}

spec fn Rescheduling.stays_as_it_was_if_over(self) -> Bool {
  if @before.is_over(@now) { @after == @before }
}

spec fn Rescheduling.never_outlasts_its_call(self) -> Bool {
  if @timing.expiration is :arrival(_) | :sailing(_) and not @before.is_over(@now) {
    if @after is :set(window) and @now < window.until {
      @timing.expires_by_port_at(window.until, @itinerary)
    }
  }
}

spec fn Rescheduling.lasts_until_its_call_if_released(self) -> Bool {
  if @timing.expiration is :arrival(_) | :sailing(_) and @before is :set(had) and had.has(@now) {
    @timing.is_tied_to_canceled_port(@itinerary) or any until: Instant {
      @timing.expires_by_port_at(until, @itinerary) and @runs_for_rest_of(Span { ..had, until })
    }
  }
}

spec fn Rescheduling.never_moves_a_past_release(self) -> Bool {
  if @before.is_released(@now) { @after.window()?.from == @before.window()?.from }
}

spec fn Rescheduling.never_releases_in_the_past(self) -> Bool {
  if not @before.is_released(@now) and not @before.is_over(@now) {
    if @after.window() is some(window) { @now <= window.from < window.until }
  }
}

spec fn Rescheduling.withdraws_only_for_a_fair_reason(self) -> Bool {
  if @before is :set(had) and @after.withdrawal() is some(reason) {
    is_fair(reason, @timing, @itinerary)
      or (reason is :time_passed and keeping_release(had, @timing, @itinerary).is_empty())
  }
}

// It keeps each instant that it had, if its rule still means that time and it may run then.
spec fn Rescheduling.loses_no_time_that_is_still_meant(self) -> Bool {
  if @timing.bounded_window(@itinerary, @length) returns wanted {
    every at: Instant {
      if @now <= at and wanted.has(at) and @before.runs_at(at, @timing, @itinerary) {
        @after.runs_at(at, @timing, @itinerary)
      }
    }
  }
}

// Too few days at sea only lose an offer that was yet to be released, and not at sea.
spec fn Rescheduling.survives_too_few_sea_days(self) -> Bool {
  if @before is :set(had)
      and @timing.bounded_window(@itinerary, @length) fails Reason.too_few_sea_days {
    if not @before.is_over(@now) and (had.from <= @now or @itinerary.is_under_way(had.from)) {
      @runs_for_rest_of(keeping_release(had, @timing, @itinerary))
    }
  }
}

spec fn Rescheduling.stops_at_once_for_a_canceled_port(self) -> Bool {
  if not @before.is_over(@now) and @timing.is_tied_to_canceled_port(@itinerary) {
    @after.withdrawal() is some(:port_canceled) and (@after.window()?.until else @now) == @now
  }
}

// Being in port only ends a released offer if it turns out to have no time at sea at all.
spec fn Rescheduling.ends_in_port_only_with_no_sea_time(self) -> Bool {
  if @before is :set(had) and @after is :stopped(_, :no_sea_time) {
    not @itinerary.has_sea_time(keeping_release(had, @timing, @itinerary))
      or (@timing.bounded_window(@itinerary, @length) returns wanted
        and not @itinerary.has_sea_time(Span { ..had, until: wanted.until }))
  }
}

// However late the ship sails, an offer for sea time that the sailing releases gets all the time at
// sea that its rule still means.
spec fn Rescheduling.waits_for_a_late_sailing(self) -> Bool {
  if @timing.sea_only and @timing.release is :sailing(_) and not @before.is_over(@now) {
    if @timing.bounded_window(@itinerary, @length) returns wanted {
      every at: Instant {
        if @now <= at and wanted.has(at) and @itinerary.is_under_way(at) {
          @after.runs_at(at, @timing, @itinerary)
        }
      }
    }
  }
}
