// Each date that the form would book, with those that won't fit at the top, or would remove.
import ../rules/alternatives
import ../rules/diary { Refusal }
import ../rules/series { Choice, ListedDate, Wish }
import ../state/calendar { day_name }
import ../state/earlier_last_date
import ../state/form
import ../state/repeating
import ../state/saved
import ./offers { Offers }

pub view DateList() {
  var asked_for: Int? = none
  live misfits = repeating.lines.filter(it => it.wont_fit()).sorted_by(it => it.wish.date)
  live settled = repeating.lines
    .filter(it => not it.wont_fit())
    .sorted_by(it => (it.wish.choice is none, it.wish.date))

  // A whole year may not fit, so only one date at a time has its alternatives worked out.
  live unfolded: Int? = if @misfits.any(it => it.wish.wanted.id == @asked_for) {
    @asked_for
  } else {
    @misfits.first()?.wish.wanted.id
  }

  <div class="date-list" tabindex="-1">
    if not @misfits.is_empty() {
      <ul class="misfits" aria-label="Dates that won't fit">
        for line in @misfits key line.wish.wanted.id {
          :wont_fit(refusal) = line.outcome else continue
          <Misfit
            wish={line.wish}
            refusal={refusal}
            is_unfolded={line.wish.wanted.id == @unfolded}
            on.unfold={@asked_for = line.wish.wanted.id}
          />
        }
      </ul>
    }
    if not @settled.is_empty() {
      <ul class="settled" aria-label="Dates that are settled">
        for line in @settled key line.wish.wanted.id { <Settled line={line}/> }
      </ul>
    }
  </div>
}

pub view GoingList() {
  <div class="date-list">
    <ul class="going" aria-label="Meetings that will be removed">
      for meeting in earlier_last_date.going key meeting.booking.id {
        slot = meeting.booking.slot
        <li>
          <b>{day_name(meeting.date)}</b>
          <span>"{saved.building.name(slot.room)}, {slot.times()}"</span>
        </li>
      }
    </ul>
  </div>
}

live has_head_count = form.draft?.people is not none
live form_slot = form.draft?.slot

view Misfit(wish: Wish, refusal: Refusal, is_unfolded: Bool, on.unfold) {
  live date = wish.date
  live day = day_name(@date)
  live reason = repeating.explain(wish, refusal)

  // No other time or room helps if the trouble is on the day that the booking is leaving.
  live is_stuck = refusal.date != wish.date

  fn choose(choice: Choice) { repeating.choose(wish.wanted.id, choice) }

  <li>
    <b>{@day}</b>
    if not is_unfolded and not @is_stuck {
      <button
        type="button"
        class="small"
        aria-label="Alternatives for {@day}"
        on.click={on.unfold()}
      >
        "Alternatives"
      </button>
    }
    if wish.was is none {
      <button type="button" class="small" aria-label="Skip {@day}" on.click={choose(:skip)}>
        "Skip"
      </button>
    } else {
      <button
        type="button"
        class="small"
        aria-label="Leave {@day} as it was"
        on.click={choose(:skip)}
      >
        "Leave as it was"
      </button>
    }
    <p class="reason">
      if @is_stuck { "It can't leave {day_name(refusal.date)}. " }
      {@reason}
    </p>
    if is_unfolded and not @is_stuck {
      <div><DayOffers wish={wish} refusal={refusal} on.pick={choose(value)}/></div>
    }
  </li>
}

view DayOffers(wish: Wish, refusal: Refusal, on.pick: Choice) {
  live offers = alternatives.nearest(
    saved.building,
    refusal.bookings,
    wish.wanted,
    earliest: alternatives.earliest_offer(wish.date, wish.wanted.slot.end, calendar.now),
  )

  if not @has_head_count {
    <small>"Give the head count to see the nearest alternatives."</small>
  } else if @offers.is_empty() {
    <small>"There's no other time or room for it on this day."</small>
  } else {
    <Offers wanted={wish.wanted} offers={@offers} on.pick={on.pick(:pick(value.slot))}/>
  }
}

view Settled(line: ListedDate) {
  live date = line.wish.date
  live day = day_name(@date)
  live slot = line.wish.booking().slot

  <li class.skipped={line.outcome == :skipped}>
    <b>{@day}</b>
    if line.wish.was is none and form.saved_pattern is not none {
      <span class="badge">"New"</span>
    }
    <span>
      match line.outcome {
        :fits(0) => "No resetting"
        :fits(minutes) => "{minutes} min to reset"
        else => if line.wish.was is none { "Skipped" } else { "Left as it was" }
      }
    </span>
    if line.wish.choice is not none {
      <button
        type="button"
        class="small"
        aria-label="Take back the choice for {@day}"
        on.click={repeating.take_back(line.wish.wanted.id)}
      >
        "Take back"
      </button>
    }
    if line.outcome != :skipped and @slot != @form_slot {
      <p>"{saved.building.name(@slot.room)}, {@slot.times()}"</p>
    }
  </li>
}
