// Divides the reviews that can be evidence into *periods*, which are days unless those are quiet.
import ./ordering { Times }

pub const min_period_seconds = 24 * 60 * 60

// On a quiet day a ring may write most of the reviews. Swapping those among themselves would leave
// the ring as it was, and make it look like chance, so a period runs on until it has this many.
pub const min_period_reviews = 500

// Returns where each period ends among the reviews, of which there are `total`.
pub fn find_ends(times: Times, total: Size, min_reviews: Size) -> List<Size> {
  claim are_periods(result, total)
  claim result.size == 1
    or every i in 0..result.size { result[i] - start_of(result, i) >= min_reviews }

  var ends = List<Size>(), start = 0, start_time = times.values.first() else 0
  for i, end in times.firsts.bits.members() {
    invariant start == start_of(ends, ends.size) and 0 <= start <= total

    is_long_enough = times.values[i] - start_time >= min_period_seconds
    if is_long_enough and min(end - start, total - end) >= min_reviews {
      ends.push(end)
      (start, start_time) = (Int(end), times.values[i])
    }
  }

  ends.push(total)
  ends
}

pub spec fn start_of(ends: [Size], period: Int) -> Int {
  if 0 < period <= ends.size { ends[period - 1] } else { 0 }
}

// The periods follow each other, and cover all the reviews.
pub spec fn are_periods(ends: [Size], review_count: Int) -> Bool {
  start_of(ends, ends.size) == review_count
    and every i in 0..ends.size { start_of(ends, i) <= ends[i] <= review_count }
}

// What one shared product is worth to a pair, and the period in which that counts.
pub data Earning { period: Size, points: Int }

// A pair belongs to the period where it earns most points, or to the earliest of those.
pub fn home_of(earnings: [Earning]) -> Size {
  require not earnings.is_empty()
  claim every earning in earnings {
    points_in(earnings, earning.period) < points_in(earnings, result)
      or (points_in(earnings, earning.period) == points_in(earnings, result)
        and result <= earning.period)
  }

  claim any earning in earnings { earning.period == result }

  var totals = Map<Size, Int>()
  for i, earning in earnings {
    invariant every period: Size {
      (totals.get(period) else 0) == points_in(earnings[..i], period)
    }

    totals.get_or_insert(earning.period, 0) += earning.points
  }

  home = earnings.min_by(
    earning => (-(totals.get(earning.period) else panic("it was added")), earning.period)
  )
  (home else panic("there are some")).period
}

spec fn points_in(earnings: [Earning], period: Int) -> Int {
  earnings.sum(earning => if earning.period == period { earning.points } else { 0 })
}
