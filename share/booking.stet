// What a rep types to book a callback. A form shows the message that follows each `where`.
import time { Date }
import ./details { ShortText }

pub const max_days_ahead = 366

pub data Booking { date: Date, note: ShortText = "" }
