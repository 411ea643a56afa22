// The words that explain a miss.
import ../rules/problem { Question }
import ../rules/slips { Slip, Step }

pub fn slips_heading(count: Int) -> Str {
  if count > 1 { "Two likely slips" } else { "The likely slip" }
}

pub table what_happened(slip: Slip) -> Str {
  :hundred      => "Your answer is what comes out if a minute has 100 seconds, as it would on a calculator. Each minute that's borrowed or carried that way puts you 40 seconds out."
  :carry        => "Your answer is what comes out if the seconds wrap around but the minutes don't follow. The seconds look right, so it's easy to trust."
  :ident        => "Your answer is what comes out if the station ident isn't counted. It's short, but it still has to play before the news."
  :trail        => "Your answer is what comes out if the trail isn't counted. It isn't your show, but it's in your hour."
  :fade_added   => "Your answer is what comes out if a crossfade is added. In a crossfade two items play at once, so the show gets shorter, not longer."
  :fade_ignored => "Your answer is what comes out if the items play end to end. In a crossfade two play at once, so the show finishes sooner than their lengths suggest."
  :overrun      => "Your answer is what comes out if an overrun isn't counted. The guest took that time, and the news won't move to give it back."
  :backward     => "Your answer is what comes out if the last sum is done the wrong way round. The order was already too long, so that's time to lose, not time to talk."
}

pub table remedy(slip: Slip) -> Str {
  :hundred      => "Before you subtract, write 60:00 as 59:60."
  :carry        => "Whenever the seconds cross 60, change the minutes at once."
  :ident        => "Count back from the news, and the ident is the first thing you meet."
  :trail        => "Put a finger on each row of the running order as you add it."
  :fade_added   => "An overlap gives time back. Take it off the total."
  :fade_ignored => "Look at every join, and take each overlap off the total."
  :overrun      => "Whatever the guest adds comes straight out of your gap."
  :backward     => "If the guest ends after the music has to start, cut something before you talk."
}

pub const unknown_slip_heading = "Not one of the usual slips"

pub const unknown_slip = "None of the slips that this page knows gives that answer. Check your sums against these, a line at a time."

pub const out_of_time_heading = "Out of time"

pub table out_of_time(asked: Question) -> Str {
  :rescue => "With nothing cued, the order played as it stood, and ran into the news. Before you go live, work out your gap and what each change would save."
  else    => "With nothing cued, the rest of the show played early. Work out the gap before you go live, and then you need only take off the overrun."
}

pub table step_name(step: Step) -> Str {
  :still_to_play => "Still to play"
  :count_back    => "Count back"
  :slot_start    => "Gap opens"
  :gap           => "The gap"
}
