// The names of the copies in a screen's folder.
import ./audit { Loop }

// Every number in a folder has the same width, so that filename order is the loop's order.
pub fn file_name(made: Loop, position: Size) -> Text {
  width = max(3, "{made.plays.size}".size)
  "{(position + 1).zero_pad(width)}_{made.plays[position].clip}"
}
