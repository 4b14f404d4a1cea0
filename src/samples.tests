// Short ways to write values in tests.
import time { Date }
import tzdata
import zone { Zone }

pub fn at(text: Str) -> Moment { time.parse(text) else panic("not a time") }
pub fn on(text: Str) -> Date { Date.parse(text) else panic("not a date") }
pub fn zone_named(name: Str) -> Zone { tzdata.load(name) else panic("not a zone") }
