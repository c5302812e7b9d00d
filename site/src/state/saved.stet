// The diary, which is saved in the browser.
import storage
import time { Date }
import ../rules/booking { Booking }
import ../rules/sample
import ../rules/schedule
import ./calendar

live store = storage.slot("diary", sample.busy_day(calendar.today))

pub live diary = @store.value
pub live building = @diary.building
pub live day = @diary.on(calendar.date)
pub live entries = schedule.entries(@building, @day)

pub fn book(date: Date, booking: Booking) { @store.change(it => it.move_to(date, booking)) }
