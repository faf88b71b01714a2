// Small helpers that several test files use.
import time
import ./money { Money }

pub fn january(day: Int) -> time.Date { time.Date.of(2027, 1, day) else panic("that's a date") }

pub fn amount(cents: Int) -> Text { "{Money.units(cents)}" }

pub fn cents(word: Str) -> Int { (Money.read(word) else panic("expected an amount")).units }
