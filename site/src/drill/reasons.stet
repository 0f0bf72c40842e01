// The sentences that say what was right or wrong, and why.
import ../rules/question { Question, Verdict }
import ../rules/ranking
import ../rules/round { Arrival, delays }
import ../words

pub table on_mark(verdict: Verdict) -> Text {
  :on_target         => "Your mark was on target"
  :rightly_ruled_out => "You were right that there's no path"
  :off_target(miss)  => "Your mark was {words.metres(miss)} off"
  :overlooked        => "You ruled this out, but it has a path"
  :imagined          => "You marked this, but there's no path"
}

pub fn why_silent(question: Question) -> Text {
  match question.outcome {
    :blocked(blockage) => {
      leg = if blockage.half == :outward { "out" } else { "back" }
      "On the way {leg}, the sound would hit {blockage.obstacle.structure.label}."
    }
    :beyond_end(_) => "The angles would only be equal past the end of this surface."
    :faces_away => "This surface faces away from one of them."
    :heard(_) => ""
  }
}

pub fn on_order(order: [Arrival]) -> Text {
  if ranking.first_mistake(delays(order)) is some((i, j)) {
    (late, early) = (order[i], order[j])
    gap = late.journey.delay_ms - early.journey.delay_ms
    return "You put {late.letter.label} before {early.letter.label}, but it arrives {gap} ms later."
  }

  ties(order).join(" ")
}

fn ties(order: [Arrival]) -> List<Text> {
  var sentences = List<Text>()
  for i, a in order {
    for b in order[i + 1..] {
      if ranking.are_tied(a.journey.delay_ms, b.journey.delay_ms) {
        sentences.push(
          "{a.letter.label} and {b.letter.label} are too close to tell apart, so either order counts."
        )
      }
    }
  }

  sentences
}

// This is for a round, which always has an echo.
pub fn on_echoes(arrivals: [Arrival]) -> Text {
  late = arrivals.filter(it => it.journey.is_echo()).map(it => Text(it.letter.label))
  if late.size == 1 {
    "{late[0]} is late enough to be an echo."
  } else {
    "{words.listed(late)} are late enough to be echoes."
  }
}
