// The diary, which is saved in the browser.
import storage
import ../rules/sample
import ./calendar

live store = storage.slot("diary", sample.busy_day(calendar.today))

pub live diary = @store.value
pub live building = @diary.building
pub live day = @diary.on(calendar.date)
