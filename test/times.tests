// The moments that tests name, counted from the epoch.

pub fn hour(n: Int) -> Moment { Moment.epoch() + n * 1h }

pub fn day(n: Int) -> Moment { hour(24 * n) }
