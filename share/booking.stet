// What a rep types to book a callback.
import time { Date }
import ./details { ShortText }

pub const max_days_ahead = 366

pub data Booking { date: Date, note: ShortText = "" }
