// Where days fall across the width of a year, in percent.
import ../rules/days { Span }

fn percent(year: Span, days_in: F64) -> F64 { days_in * 100.0 / F64(year.length()) }

pub fn middle(year: Span, day: Int) -> F64 { percent(year, F64(day - year.first) + 0.5) }

// These two are for the part of a span that's inside the year.
pub fn left(year: Span, span: Span) -> F64 { percent(year, F64(max(span.first - year.first, 0))) }

pub fn width(year: Span, span: Span) -> F64 { percent(year, F64(year.overlap(span))) }
