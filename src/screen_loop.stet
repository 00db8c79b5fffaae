import ./mall { Item, Screen }

// One screen's files, in the order in which it plays them.
pub data Loop { screen: Screen, plays: List<Item> }

pub spec fn Loop.can_be_measured(self) -> Bool {
  @plays.sum(play => play.length) <= Int.max_value()
}

pub fn Loop.length(self) -> Int {
  proved require @can_be_measured()
  claim never panics

  prove every at in 0..=@plays.size {
    0 <= @plays[..at].sum(play => play.length) <= Int.max_value()
  }

  @plays.sum(play => play.length)
}
