// What the reader's clock says.
import time { Date }

pub data Now { date: Date, minute: Int }

// How much of that day has gone, in minutes.
pub fn Now.minute_on(self, date: Date) -> Int {
  if date < @date { 24 * 60 } else if date == @date { @minute } else { 0 }
}
