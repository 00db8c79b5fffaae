import ./samples { Cast, has_rivals_together, has_safe_order, ids }
import ./mall { Item }
import ./slots { number }

fn separated(cast: [Cast]) -> List<Item>? {
  var order = number(cast.map(member => member.item()))
  if separate(edit order) { order.map(slot => slot.item) } else { none }
}

fn separated_ids(cast: [Cast]) -> Text? { ids(try separated(cast)) }

test "competitors don't meet where the loop starts again" {
  expect separated_ids([:ramen_a, :notice, :notice, :ramen_b]) == "A1 N B N"
  expect separated_ids([:ramen_a, :notice, :ramen_b]) is none
}

test "two categories can separate each other" {
  expect separated_ids([:ramen_a, :ramen_b, :coffee_d, :coffee_e]) == "A1 D B E"
}

test "a shop doesn't compete with itself" {
  expect separated_ids([]) == ""
  expect separated_ids([:ramen_a]) == "A1"
  expect separated_ids([:ramen_a, :ramen_a_again]) == "A1 A2"
}

fn compare_with_search(cast: [Cast]) {
  found = separated(cast)
  expect (found is not none) == has_safe_order(cast.map(member => member.item()))
  if found is some(plays) { expect not has_rivals_together(plays) }
}

test "an order is found just when a full search finds one" (cast: List<Cast>) {
  compare_with_search(cast.first_items(10))
}

test "the same goes for every list of five plays" {
  choices = Cast.all.size
  for code in 0..choices.pow(5) {
    compare_with_search(List.filled_by(5, place => Cast.all[code / choices.pow(place) % choices]))
  }
}
