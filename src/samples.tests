// Sample inputs that several modules' tests share.
import time { Date }

pub const definitions_json: Str = embed "../example/definitions.json"

pub fn date(text: Str) -> Date { Date.parse(text) else panic("not a date") }
