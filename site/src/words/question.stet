// The words that put a problem to her.
import ../rules/problem { Changes, Item, Problem }
import ../rules/timing { written }

pub fn headline(problem: Problem) -> Str {
  match problem.question {
    :start if problem.after.count(item => item.kind == :song) > 1 =>
      "When must the last two tracks start?"
    :start => "When must the final track start?"
    :talk => "How long can you talk?"
    :pick => "Which song fits the gap?"
    :rescue => "How will you get out on time?"
  }
}

pub fn briefing(problem: Problem) -> Text {
  request = match problem.question {
    :start =>
      "Count back from the news at 60:00 to find when “{problem.after[0].title}” has to start."
    :talk => "Your link has to end in time for the rest to finish by the news at 60:00."
    :pick => "Choose a song that lets the rest finish by the news at 60:00."
    :rescue => "To finish by the news at 60:00, you may drop the trail, swap the last song, or both. Your link can be 0:00."
  }

  "{scene(problem)} {request}"
}

fn scene(problem: Problem) -> Text {
  opens_at = written(problem.opens_at())
  on_air = problem.before.first() else return "The studio clock reads {opens_at}."
  if on_air.kind == :guest {
    return "Your guest, {on_air.title}, went on air at {opens_at}."
  }

  "“{on_air.title}” started at {opens_at}."
}

pub fn song_name(song: Item) -> Text { "“{song.title}” ({written(song.length)})" }

// This says what to keep too, since she may have selected something else.
pub fn instructions(problem: Problem, changes: Changes) -> Text {
  trail = if changes.drops_trail { "drop the trail" } else { "keep the trail" }
  spare = problem.spare(changes) else return "{trail} and play the last song as planned"
  "{trail} and swap to {song_name(spare)}"
}

// The small print under an item's title in the running order.
pub fn small_print(item: Item) -> Text {
  if item.crossfade > 0 {
    "Crossfade: comes in {written(item.crossfade)} early"
  } else {
    item.credit
  }
}

// What the producer says about the latest overrun.
pub fn talkback(problem: Problem) -> Text {
  match problem.before.filter(item => item.kind == :overrun) {
    [only] => "Your guest is going {written(only.length)} over. Replan!"
    [_, latest] => "No, wait, there's one more thing. That's another {written(latest.length)}!"
    else => "Keep an eye on the clock."
  }
}
