import ./samples { required, screen }

fn names(count: Size) -> List<Text> {
  made = Loop { screen: screen(60), plays: List.filled(count, required("N")) }
  List.filled_by(count, position => file_name(made, position))
}

expect names(2) == ["001_N.mp4", "002_N.mp4"]

test "names sort in the order of play, however many there are" {
  expect names(each(10, 100, 999, 1000, 10_001)).is_sorted()
}
