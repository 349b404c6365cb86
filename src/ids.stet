import clock

// Returns an id for something that belongs to one party. With a counter, an agent could tell from
// the gaps in their own ids how many of these other agents' parties have.
//
// It has 15 digits, so JavaScript reads it exactly, and no counter's ids will reach it. In the
// unlikely case that it's in use, the write fails and can be sent again.
pub fn unpredictable() -> Int { 100_000_000_000_000 + clock.random_id(900_000_000_000_000) }
