// Helpers that several modules' tests share.
import time { Date }
import ./readings { Period }

pub fn on(text: Str) -> Date { Date.parse(text) else panic("the test names a real date") }

pub fn usual_period() -> Period { Period { from: on("1950-01-01"), until: on("2027-01-09") } }
