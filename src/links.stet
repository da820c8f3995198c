// Decides which pairs overlap more than chance explains. A *link* is a pair that beats the bar that
// the shuffled histories set for it.
import parallel
import random
import ./pairs { Criteria }
import ./ranked { Bits, Ranked }
import ./records { Records }
import ./repeats
import ./scoreboard { Pair, Scoreboard }
import ./search_by_codes { Budget, Limits }
import ./search_by_crowds
import ./shuffle { Shuffler }
import ./timeline { History, Timeline }

pub type ShuffleCount = Int where it >= 1

// The reviewers are numbered by their places in `Links.reviewers`.
pub data Link { first: u32, second: u32, score: Int, bar: Int } where first < second and score > bar

// `reviewers` has the number in `Records` of everyone who has a link, in order of their names. The
// links are in order of their reviewers.
pub data Links { reviewers: List<u32>, all: List<Link> }

pub fn find(
  input: Records,
  timeline: Timeline,
  criteria: Criteria,
  shuffles: ShuffleCount,
  seed: Int,
  histories_at_once: Int = 4,
  limits: Limits = Limits {},
) -> Links {
  shuffler = Shuffler.new(timeline)
  done = parallel.work_through(
    Agenda.new(timeline, shuffles),
    histories_at_once,
    next: (edit agenda) => agenda.next(),
    run: (take job) => run(shuffler, criteria, seed, limits, job),
    finish: (edit agenda, take job) => agenda.finish(job),
  )

  numbered(done.linked(), done.board, input, timeline)
}

fn numbered(linked: [Pair], board: Scoreboard, input: Records, timeline: Timeline) -> Links {
  var ranks = Bits.new(timeline.reviewers.size)
  for pair in linked {
    ranks.add(pair.busier.rank)
    ranks.add(pair.quieter.rank)
  }

  reviewers = ranks.members().map(rank => timeline.reviewers[rank])
  names = reviewers.map(reviewer => input.name_of(reviewer))
  by_name = names.sorted_indexes((a, b) => a < b)
  var numbers = List.filled(reviewers.size, u32(0))
  for number, i in by_name { numbers[i] = u32(number) }

  ranked = Ranked.new(ranks)
  var all = linked.map(pair => {
    a = numbers[ranked.count_below(pair.busier.rank)]
    b = numbers[ranked.count_below(pair.quieter.rank)]
    Link { first: min(a, b), second: max(a, b), score: pair.score, bar: board.bar_of(pair) }
  })

  all.sort_by_int(link => link.first * reviewers.size + link.second)
  all.dedup()
  Links { reviewers: by_name.map(i => reviewers[i]), all }
}

// The search of one history. It starts with the bars as they stand, which may still rise, so the
// order in which jobs finish only changes how much work they can skip.
data Job { shuffle: Int, board: Scoreboard, is_by_crowds: Bool }

type Agenda {
  shuffles: Int,
  started: Int = 0,
  finished: Int = 0,
  board: Scoreboard,
  is_by_crowds: Bool = false,  // Once one job has had to search by crowds, the rest do.
}

fn Agenda.new(timeline: Timeline, shuffles: Int) -> Agenda {
  Agenda { shuffles, board: Scoreboard.new(timeline, is_real: false) }
}

// The real history comes last. It waits for some bars, or it would keep every pair that it scored.
fn Agenda.next(edit self) -> Job? {
  claim @board == old @board
  claim if result is some(job) { job.board.bars == @board.bars }

  is_real = @started == @shuffles
  if @started > @shuffles or (is_real and @finished == 0) { return none }
  @started += 1
  board = Scoreboard { bars: @board.bars, is_real }
  Job { shuffle: @started - 1, board, is_by_crowds: @is_by_crowds }
}

fn Agenda.finish(edit self, take job: Job) {
  claim @board.follows(old @board) and @board.bars.is_up_to_date()
  claim @board.bars.are_at_least((old job).board.bars)
    and @board.kept == old @board.kept + (old job).board.kept

  @finished += 1
  @is_by_crowds |= job.is_by_crowds
  @board.merge(take job.board)
  @board.bars.update_middle()
}

// The bars may have risen since a pair was kept.
fn Agenda.linked(self) -> List<Pair> {
  @board.kept.filter(pair => pair.score > @board.bar_of(pair))
}

fn run(shuffler: Shuffler, criteria: Criteria, seed: Int, limits: Limits, take job: Job) -> Job {
  claim result.board.follows((old job).board)
  claim if (old job).board.is_real { repeats.has_repeat returned false }

  timeline = shuffler.timeline
  var rng = random.stream(seed, job.shuffle), budget = Budget.new(timeline, criteria)
  var history = if job.board.is_real { copy timeline.real } else { shuffler.shuffle(edit rng) }
  if job.board.is_real and repeats.has_repeat(timeline, history) {
    panic("someone has two reviews of one product")
  }

  job.is_by_crowds = job.is_by_crowds
    or not search_by_codes.run(
      timeline,
      edit history,
      criteria,
      edit budget,
      edit job.board,
      limits,
    )
  if job.is_by_crowds {
    search_by_crowds.run(timeline, history, criteria, edit job.board)
  }

  job
}
