// A presenter with a pencil, who makes the slips as README.md describes them. She shares no code
// with working.stet or columns.stet, so that a mistake there can't hide. She writes 3:35 as the
// digits 335.
import ./problem { Item, Problem }
import ./slips { Slip }

// She needn't slip at every chance. The last three fields say where she does, counting from one:
// on which lines of her working, at which crossfades, and at which overruns.
pub data Pencil {
  slips: List<Slip>,
  lines: List<Int> = [],
  crossfades: List<Int> = [],
  overruns: List<Int> = [],
}

// Every way to make these slips together.
pub fn ways_to_make(slips: [Slip]) -> List<Pencil> {
  var ways = List<Pencil>()
  for lines in choices(4, slips.has(:hundred) or slips.has(:carry)) {
    for crossfades in choices(2, slips.has(:fade_added) or slips.has(:fade_ignored)) {
      for overruns in choices(2, slips.has(:overrun)) {
        ways.push(Pencil { slips, lines, crossfades, overruns })
      }
    }
  }

  ways
}

// Every choice of one or more chances, or just the empty one if she makes no such slip.
fn choices(chances: Int, is_made: Bool) -> List<List<Int>> {
  var all: List<List<Int>> = [[]]
  if not is_made { return all }
  for chance in 1..=chances { all += all.map(choice => choice + [chance]) }

  all[1..]
}

// Those where she slips on one line or on all, at every crossfade, and at the latest overrun.
pub fn usual_ways_to_make(slips: [Slip]) -> List<Pencil> {
  ways_to_make(slips).filter(
    way => way.lines.size is not (2 | 3) and way.crossfades.size != 1 and way.overruns != [1]
  )
}

// How many seconds late the show ends if she acts on her sums.
pub fn Pencil.lateness(self, problem: Problem) -> Int {
  careful = Pencil { slips: [] }
  in_seconds(@answer(problem)) - in_seconds(careful.answer(problem))
}

fn Pencil.answer(self, problem: Problem) -> Int {
  start = @add(2, [6000, -@add(1, @jot_down(problem.after))])
  if problem.question == :start { return start }

  opens = @add(3, [in_digits(problem.opens_at())] + @jot_down(problem.before))
  is_backward = @slips.has(:backward) and problem.gap < 0 and in_seconds(opens) > in_seconds(start)
  @add(4, if is_backward { [opens, -start] } else { [start, -opens] })
}

fn Pencil.jot_down(self, items: [Item]) -> List<Int> {
  var figures = List<Int>(), crossfade = 0, overrun = 0
  for item in items {
    if item.crossfade > 0 { crossfade += 1 }
    if item.kind == :overrun { overrun += 1 }
    if item.kind == :overrun and @overruns.has(overrun) { continue }
    if item.kind == :ident and @slips.has(:ident) { continue }
    if item.kind == :trail and @slips.has(:trail) { continue }
    figures.push(in_digits(item.length))
    if not @crossfades.has(crossfade) {
      figures.push(-in_digits(item.crossfade))
    } else if @slips.has(:fade_added) {
      figures.push(in_digits(item.crossfade))
    }
  }

  figures
}

fn Pencil.add(self, line: Int, figures: [Int]) -> Int {
  right = in_digits(figures.sum(in_seconds))
  if not @lines.has(line) { return right }
  if @slips.has(:hundred) { return figures.sum() }
  if @slips.has(:carry) {
    in_digits(figures.sum(figure => figure / 100) * 60 + in_seconds(right).floor_mod(60))
  } else {
    right
  }
}

fn in_digits(seconds: Int) -> Int { seconds / 60 * 100 + seconds % 60 }

fn in_seconds(digits: Int) -> Int { digits / 100 * 60 + digits % 100 }
