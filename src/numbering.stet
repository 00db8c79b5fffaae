// The names of the copies in a screen's folder.
import ./screen_loop { Loop }

// The most that a disk allows in one name.
pub const max_name_bytes = 255

// A name that's too long loses its middle, since a player goes by the number and the extension.
const ending_bytes = 16

// Every number in a folder has the same width, so that filename order is the loop's order.
pub fn file_name(made: Loop, position: Size) -> Text {
  width = max(3, "{made.plays.size}".size)
  name = "{(position + 1).zero_pad(width)}_{made.plays[position].clip}"
  if name.size <= max_name_bytes { return name }
  name.first_bytes(max_name_bytes - ending_bytes) + name.last_bytes(ending_bytes)
}
