// The page's only clock.

pub fn read_clock() -> Moment { Clock.now() }
