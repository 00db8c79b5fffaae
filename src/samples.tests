// Short ways for tests to build a mall. Lengths are in seconds, and everything runs all January.
import time { Date }
import ./mall { Item, Kind, Screen, Shop }

pub fn january(day: Int) -> Date { Date.of(2027, 1, day) else panic("January has no such day") }

pub fn screen(seconds: Int, zone: Str = "east") -> Screen {
  Screen { name: "{zone}-{seconds}", zone, limit: seconds * 1000 }
}

fn item(id: Str, kind: Kind, plays: Int, seconds: Int) -> Item {
  Item {
    id,
    kind,
    clip: "{id}.mp4",
    length: seconds * 1000,
    plays,
    zones: ["east"],
    first_day: january(1),
    last_day: january(31),
  }
}

// The shop is named by the id's first letter, so A1 and A2 are two bookings of one shop.
pub fn booking(id: Str, category: Text?, plays: Int = 1, seconds: Int = 10) -> Item {
  item(id, :booking(Shop { name: id.first_bytes(1), category }), plays, seconds)
}

pub fn required(id: Str, plays: Int = 1, seconds: Int = 10) -> Item {
  item(id, :required_notice, plays, seconds)
}

pub fn optional(id: Str, plays: Int = 1, seconds: Int = 10) -> Item {
  item(id, :optional_notice, plays, seconds)
}
