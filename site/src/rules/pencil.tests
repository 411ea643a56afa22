// A presenter with a pencil, who makes the slips as README.md describes them. She shares no code
// with working.stet, so that a mistake there can't hide. She writes 3:35 as the digits 335.
import ./problem { Item, Problem }
import ./working { Slip }

// A slip between the columns is made on the lines of her working that `lines` has, counting from
// one. A stale plan leaves out her last `overruns_missed` overruns.
pub data Pencil { slips: List<Slip>, lines: List<Int>, overruns_missed: Int }

// Every way to make these slips together.
pub fn ways_to_make(slips: [Slip]) -> List<Pencil> {
  var places: List<List<Int>> = [[1, 2, 3, 4]]
  if slips.has(:hundred) or slips.has(:carry) { places.extend([[1], [2], [3], [4]]) }
  counts: List<Int> = if slips.has(:overrun) { [1, 2] } else { [0] }
  places.flat_map(lines => counts.map(overruns_missed => Pencil { slips, lines, overruns_missed }))
}

// How many seconds late the show ends if she acts on her sums.
pub fn Pencil.lateness(self, problem: Problem) -> Int {
  careful = Pencil { slips: [], lines: [], overruns_missed: 0 }
  in_seconds(@answer(problem)) - in_seconds(careful.answer(problem))
}

fn Pencil.answer(self, problem: Problem) -> Int {
  start = @add(2, [6000, -@add(1, @jot_down(problem.after))])
  if problem.question == :start { return start }

  missed = min(@overruns_missed, problem.before.count(item => item.kind == :overrun))
  heard = problem.before[..problem.before.size - missed]
  @add(4, [start, -@add(3, [in_digits(problem.opens_at())] + @jot_down(heard))])
}

fn Pencil.jot_down(self, items: [Item]) -> List<Int> {
  var figures = List<Int>()
  for item in items {
    if item.kind == :ident and @slips.has(:ident) { continue }
    if item.kind == :trail and @slips.has(:trail) { continue }
    figures.push(in_digits(item.length))
    if @slips.has(:fade_added) {
      figures.push(in_digits(item.crossfade))
    } else if not @slips.has(:fade_ignored) {
      figures.push(-in_digits(item.crossfade))
    }
  }

  figures
}

fn Pencil.add(self, line: Int, figures: [Int]) -> Int {
  right = in_digits(figures.sum(in_seconds))
  if not @lines.has(line) { return right }
  if @slips.has(:hundred) { return figures.sum() }
  if @slips.has(:carry) { figures.sum(figure => figure / 100) * 100 + right % 100 } else { right }
}

fn in_digits(seconds: Int) -> Int { seconds / 60 * 100 + seconds % 60 }

fn in_seconds(digits: Int) -> Int { digits / 100 * 60 + digits % 100 }
