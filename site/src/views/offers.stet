// The alternatives for a booking that won't fit.
import locale
import time { Date }
import ../rules/alternatives
import ../rules/booking { Booking, Slot }
import ../rules/wording
import ../state/calendar
import ../state/form
import ../state/repeating
import ../state/saved

pub view Alternatives(wanted: Booking, on.pick: (Date, Slot)) {
  live offers = alternatives.nearest(
    saved.building,
    saved.day,
    wanted,
    earliest: alternatives.earliest_offer(calendar.date, wanted.slot.end, calendar.now),
  )

  <h3>"Nearest alternatives"</h3>
  if not @offers.is_empty() {
    <Offers wanted={wanted} offers={@offers} on.pick={on.pick((calendar.date, value.slot))}/>
  } else {
    match alternatives.on_a_later_day(saved.diary, calendar.date, wanted, calendar.now) {
      :offered(date, offer) => {
        day = "{locale.date(date, :short_weekday)} {locale.date(date, :month_and_day)}"
        <Offer offer={offer} change={day} on.pick={on.pick((date, offer.slot))}/>
      }
      :stuck(refusal) => <p class="no-offers">{wording.explain_stuck(saved.building, refusal)}</p>
      :all_full => <p class="no-offers">{wording.explain_no_offers(saved.building, wanted)}</p>
    }
  }
}

pub view SeriesOffers(wanted: Booking, on.pick: Slot) {
  <div class="series-offers">
    <h3>
      if form.saved_pattern is none {
        "For the whole series"
      } else {
        "For this meeting and the new ones"
      }
    </h3>
    <Offers wanted={wanted} offers={repeating.offers} on.pick={on.pick(value.slot)}/>
    if repeating.offers.is_empty() {
      <p class="no-offers">"No room has one time that fits on every date."</p>
    }
  </div>
}

pub view Offers(wanted: Booking, offers: [Booking], on.pick: Booking) {
  for i, offer in offers key i {
    <Offer
      offer={offer}
      change={wording.describe_shift(offer.slot.start - wanted.slot.start)}
      on.pick={on.pick(offer)}
    />
  }
}

view Offer(offer: Booking, change: Str, on.pick) {
  live room = offer.slot.room

  <button type="button" class="offer plain" on.click={on.pick()}>
    <b>{saved.building.name(@room)}</b>
    <span>{offer.slot.times()}</span>
    <small>{change}</small>
    <small>{saved.building.seats(@room, offer.layout).with_noun("seat", "seats")}</small>
  </button>
}
