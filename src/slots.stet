// The plays of one loop, numbered so that the code that orders them needn't compare names.
import ./mall { Item }

// - `clip` is shared by the plays of one item.
// - `owner` is shared by the plays of one shop. The public notices have one owner too.
// - `market` is shared by the shops of one category. Any other owner has a market to itself.
//
// Each number is less than the number of plays, so it can index a list of that size.
pub data Slot { item: Item, clip: Size, owner: Size, market: Size }

pub fn Slot.clashes_with(self, other: Slot) -> Bool {
  @market == other.market and @owner != other.owner
}

type Market = category(Text) | only(owner: Size)

pub fn number(plays: [Item]) -> List<Slot> {
  claim identical(result.map(slot => slot.item), plays)

  var clips = Map<Text, Size>(), owners = Map<Text?, Size>(), markets = Map<Market, Size>()
  var slots = List<Slot>()
  for item in plays {
    owner = number_of(edit owners, item.shop()?.name)
    market: Market = if item.shop()?.category is some(name) {
      :category(name)
    } else {
      :only(owner)
    }

    slots.push(Slot {
      item,
      clip: number_of(edit clips, item.id),
      owner,
      market: number_of(edit markets, market),
    })
  }

  slots
}

fn number_of<K: Key + Copy>(edit numbers: Map<K, Size>, take key: K) -> Size {
  next = numbers.size
  numbers.get_or_insert(key, next)
}
