// Does one sum as a person would, in columns of minutes and seconds.
import ./slips { Step, Theory }

// What's written in the two columns. After a slip there may be up to 99 seconds. A figure that's
// below zero has its minus sign in both.
pub data Figure { minutes: Int, seconds: Int }

pub fn figure(seconds: Int) -> Figure { Figure { minutes: seconds / 60, seconds: seconds % 60 } }

pub fn Figure.in_seconds(self) -> Int { @minutes * 60 + @seconds }

pub fn Figure.written(self) -> Text {
  if @in_seconds() < 0 { return "−{@minutes.abs()}:{@seconds.abs().zero_pad(2)}" }
  "{@minutes}:{@seconds.zero_pad(2)}"
}

pub data Term { figure: Figure, is_subtracted: Bool }

pub fn plus(figure: Figure) -> Term { Term { figure, is_subtracted: false } }

pub fn minus(figure: Figure) -> Term { Term { figure, is_subtracted: true } }

fn Term.sign(self) -> Int {
  if @is_subtracted { -1 } else { 1 }
}

pub data Sum { step: Step, terms: List<Term>, result: Figure }

// The sum without its result, such as "3:35 + 0:12 − 0:04".
pub fn Sum.written(self) -> Text {
  var text = ""
  for position, term in @terms {
    if position > 0 {
      text.add(if term.is_subtracted { " − " } else { " + " })
    }

    text.add(term.figure.written())
  }

  if text.is_empty() { "0:00" } else { text }
}

// Adds up one line of her working, with whatever slip between the columns she makes on it.
pub fn add_up(step: Step, take terms: List<Term>, theory: Theory) -> Sum {
  spec is_here = theory.lines.has(step)
  spec written = result.result

  claim could_be_out_by(theory, exact(written) - total(result.terms))
  claim match (is_here and theory.slips.has(:hundred), is_here and theory.slips.has(:carry)) {
    (false, false) => exact(written) == total(result.terms)

    // A 100-second minute gives what a calculator would, with 3:35 keyed in as 335.
    (true, false) => is_tidy(written, 100)
      and digits(written) == result.terms.sum(term => if term.is_subtracted {
        -digits(term.figure)
      } else {
        digits(term.figure)
      })

    // An uncarried minute leaves the seconds right, and the minutes as their own column has them.
    (false, true) => written.seconds == total(result.terms).floor_mod(60)
      and written.minutes == result.terms.sum(term => if term.is_subtracted {
        -term.figure.minutes
      } else {
        term.figure.minutes
      })

    // These two are never blamed together.
    (true, true) => true
  }

  slips_here = theory.lines.has(step)
  minute = if slips_here and theory.slips.has(:hundred) { 100 } else { 60 }

  minutes = terms.sum(term => term.sign() * term.figure.minutes)
  seconds = terms.sum(term => term.sign() * term.figure.seconds)
  prove total(terms) == minutes * 60 + seconds
  if slips_here and theory.slips.has(:carry) {
    return Sum { step, terms, result: Figure { minutes, seconds: seconds.floor_mod(minute) } }
  }

  whole = minutes * minute + seconds
  Sum { step, terms, result: Figure { minutes: whole / minute, seconds: whole % minute } }
}

pub spec fn exact(figure: Figure) -> Int { figure.minutes * 60 + figure.seconds }

spec fn digits(figure: Figure) -> Int { figure.minutes * 100 + figure.seconds }

// The seconds come to less than a minute, and have the same sign as the minutes.
pub spec fn is_tidy(figure: Figure, minute: Int) -> Bool {
  (figure.minutes >= 0 and 0 <= figure.seconds < minute)
    or (figure.minutes <= 0 and -minute < figure.seconds <= 0)
}

pub spec fn total(terms: [Term]) -> Int {
  terms.sum(term => if term.is_subtracted { -exact(term.figure) } else { exact(term.figure) })
}

// Each time that it's made, a 100-second minute puts her 40 seconds out, and an uncarried one 60.
pub spec fn could_be_out_by(theory: Theory, seconds: Int) -> Bool {
  (if theory.slips == [:hundred] { seconds.floor_mod(40) == 0 })
    and (if theory.slips == [:carry] { seconds.floor_mod(60) == 0 })
}
