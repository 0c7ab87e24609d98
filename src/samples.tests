// Helpers that several modules' tests share.
import time { Date }
import ./days { Span }

pub fn date(text: Str) -> Date { Date.parse(text) else panic("a test has a bad date") }

pub fn span(first: Str, last: Str) -> Span { Span { first: date(first), last: date(last) } }
