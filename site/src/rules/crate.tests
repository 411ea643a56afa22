import ./round { Round }
import ./samples { ident }

test "a case of the 100-second minute has a song for what a calculator gives" {
  // The guest runs from 53:43 to 56:58, and the ident has to start at 59:55, which leaves 2:57. A
  // calculator gives 5995 − 5618 = 377, which is 4:17.
  before = [
    Item { kind: :guest, title: "Mina Holt", length: 145 },
    Item { kind: :overrun, title: "Overrun", length: 50 },
  ]
  late = Problem { question: :talk, before, gap: 177, after: [ident(10, crossfade: 5)] }
  var rng = random.new(each(0..20))
  final = stock(edit rng, [Problem { ..late, before: before[..1], gap: 227 }, late], :hundred)[1]
  expect final.crate.size == 6 and final.crate.count(it => 255 <= it.length <= 257) == 1

  var round = Round(final)
  position = final.crate.find_where(it => it.length >= 255) else panic("it was just counted")
  mark = round.make(:answer(:song(position))) else panic("it's marked")
  expect 78 <= mark.lateness <= 80 and mark.slips == [:hundred]
}
