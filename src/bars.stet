// Busy reviewers share many products by accident, so one threshold for everyone would either accuse
// them or miss everyone else. So each period has a *bar* for each pair, which is the best score
// that any pair of that period who were at most as busy reached in any shuffled history.

// How busy a reviewer is. The levels are 1 review, 2 to 3, 4 to 7 and so on, without bestsellers.
pub const level_count = 33

pub type Level = u8 where it < level_count

pub fn level_of(review_count: u32) -> Level { u8(review_count.bit_width()) }

// There's a bar for each level of the busier reviewer, and within that, of the quieter one.
pub type Bars { scores: [[Int; level_count]; level_count] }
  // A busier pair never has a lower bar.
  claim every row in 0..level_count {
    every column in 0..level_count {
      every lower_row in 0..row + 1 {
        every lower_column in 0..column + 1 {
          @scores[lower_row][lower_column] <= @scores[row][column]
        }
      }
    }
  }

pub spec fn Bars.are_at_least(self, other: Bars) -> Bool {
  every row in 0..level_count {
    every column in 0..level_count { @scores[row][column] >= other.scores[row][column] }
  }
}

pub fn Bars.new() -> Bars { Bars { scores: [[0; level_count]; level_count] } }

pub fn Bars.get(self, busier: Level, quieter: Level) -> Int { @scores[busier][quieter] }

// The lowest bar that a reviewer with `count` reviews has, with any partner who has `min_shared`.
pub fn Bars.lowest(self, count: u32, min_shared: u32) -> Int {
  require count >= min_shared
  claim every partner_count: u32 {
    if partner_count >= min_shared {
      result <= @get(level_of(max(count, partner_count)), level_of(min(count, partner_count)))
    }
  }

  @get(level_of(count), level_of(min_shared))
}

// Raises the bars of all busier pairs too.
pub fn Bars.raise(edit self, busier: Level, quieter: Level, score: Int) {
  claim every row in 0..level_count {
    every column in 0..level_count {
      @scores[row][column]
        == if row >= busier and column >= quieter {
          max((old @scores)[row][column], score)
        } else {
          (old @scores)[row][column]
        }
    }
  }

  // The bars only rise with the levels, so if this one is high enough, they all are.
  if score <= @scores[busier][quieter] { return }
  for row in busier..level_count {
    for edit bar in @scores[row][quieter..] { bar = max(bar, score) }
  }
}

pub fn Bars.merge(edit self, other: Bars) {
  claim every row in 0..level_count {
    every column in 0..level_count {
      @scores[row][column] == max((old @scores)[row][column], other.scores[row][column])
    }
  }

  for row in 0..level_count {
    for column in 0..level_count {
      @scores[row][column] = max(@scores[row][column], other.scores[row][column])
    }
  }
}
