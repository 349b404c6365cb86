import time { Date }

// The outfitter's date. Tanzania is three hours ahead of UTC all year.
pub fn today() -> Date { time.date(Clock.now() + 3h) }
