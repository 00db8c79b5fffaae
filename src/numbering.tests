import ./mall { Item }
import ./samples { required, screen }

fn names(count: Size) -> List<Text> {
  made = Loop { screen: screen(60), plays: List.filled(count, required("N")) }
  List.filled_by(count, position => file_name(made, position))
}

expect names(2) == ["001_N.mp4", "002_N.mp4"]

test "names sort in the order of play, however many there are" {
  expect names(each(10, 100, 999, 1000, 10_001)).is_sorted()
}

test "a copy's name fits on a disk, and keeps its number and its extension" {
  letter = each("a", "é", "あ", "𠮷")
  extension = each("", ".mp4", ".webm")
  count = each(1, 1000)
  for length in 1..=(255 - extension.size) / letter.size {
    clip = letter.repeat(length) + extension
    made = Loop { screen: screen(60), plays: List.filled(count, Item { ..required("N"), clip }) }
    name = file_name(made, 0)
    number = if count == 1 { "001_" } else { "0001_" }
    expect name.size <= 255 and name.starts_with(number + letter) and name.ends_with(extension)
    if number.size + clip.size <= 255 { expect name == number + clip }
  }
}
