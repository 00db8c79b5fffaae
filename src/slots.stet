// The plays of one loop, numbered so that the code that orders them needn't compare names.
import ./mall { Item, Shop }
import ./rules { are_rivals }

// - `clip` is shared by the plays of one file, whichever rows they come from.
// - `owner` is shared by the plays of one shop. The public notices have one owner too.
// - `market` is shared by the shops of one category. Any other owner has a market to itself.
//
// Each number is less than the number of plays, so it can index a list of that size.
pub data Slot { item: Item, clip: Size, owner: Size, market: Size }

pub fn Slot.clashes_with(self, other: Slot) -> Bool {
  @market == other.market and @owner != other.owner
}

pub spec fn are_well_numbered(slots: [Slot]) -> Bool {
  (every slot in slots { slot.clip < slots.size and slot.owner < slots.size })
    and (every slot in slots { slot.market < slots.size })
    and owners_have_one_market(slots)
}

pub spec fn owners_have_one_market(slots: [Slot]) -> Bool {
  every a in slots {
    every b in slots { a.owner != b.owner or a.market == b.market }
  }
}

pub spec fn is_clash_free(slots: [Slot]) -> Bool {
  (every at in 1..slots.size { not slots[at].clashes_with(slots[at - 1]) })
    and (slots.size == 0 or not slots[0].clashes_with(slots[slots.size - 1]))
}

// An owner is a shop, and two owners share a market just when they compete.
pub spec fn number_their_shops(slots: [Slot]) -> Bool {
  every a in slots {
    every b in slots {
      (a.owner == b.owner) == (a.item.shop() == b.item.shop())
        and (a.market == b.market) == (a.owner == b.owner or are_rivals(a.item, b.item))
    }
  }
}

type Market = category(Text) | only(owner: Size)

pub fn number(plays: [Item]) -> List<Slot> {
  claim identical(result.map(slot => slot.item), plays)
  claim are_well_numbered(result) and number_their_shops(result)
  claim never panics

  var clips = Map<Text, Size>(), owners = Map<Shop?, Size>(), markets = Map<Market, Size>()
  var slots = List<Slot>()
  for at, item in plays {
    invariant is_numbering(clips) and is_numbering(owners) and is_numbering(markets)
    invariant clips.size <= at and owners.size <= at and markets.size <= at
    invariant every slot in slots {
      slot.clip < clips.size
        and owners.get(slot.item.shop()) == slot.owner
        and markets.get(market_of(slot.item, slot.owner)) == slot.market
    }

    owner = number_of(edit owners, item.shop())
    slots.push(Slot {
      item,
      clip: number_of(edit clips, item.clip),
      owner,
      market: number_of(edit markets, market_of(item, owner)),
    })
  }

  slots
}

fn market_of(item: Item, owner: Size) -> Market {
  if item.shop()?.category is some(name) { :category(name) } else { :only(owner) }
}

// Each key has its own number, counting from 0.
spec fn is_numbering<K: Key>(numbers: Map<K, Size>) -> Bool {
  every key, own in numbers {
    own < numbers.size and every other, theirs in numbers { other == key or theirs != own }
  }
}

fn number_of<K: Key + Copy>(edit numbers: Map<K, Size>, take key: K) -> Size {
  claim if is_numbering(old numbers) { is_numbering(numbers) and result < numbers.size }
  claim numbers.get(old key) == result and old numbers.size <= numbers.size <= old numbers.size + 1
  claim every other, theirs in old numbers { numbers.get(other) == theirs }

  next = numbers.size
  numbers.get_or_insert(key, next)
}
