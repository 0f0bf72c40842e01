// Where the coach's advice appears.
import ../rules/habits { Habit }
import ./advice
import ./session

pub view Challenge() {
  if session.start.aim() is :challenge(habit) {
    <p class="note challenge">
      <b>"Challenge: {advice.title(habit).lower_ascii()}. "</b> {advice.challenge(habit)}
    </p>
  }
}

pub view Remarks() {
  for habit in Habit.all {
    sign = habits.sign_of(session.attempt, habit) else continue
    remark = advice.remark(habit, session.start.coach.standing(habit), sign) else continue
    <p class="note remark {sign.name}"><b>"{advice.title(habit)}. "</b> {remark}</p>
  }
}

pub view Standings() {
  <h3 id="habits">"What the drill watches for"</h3>
  <dl class="standings" aria-labelledby="habits">
    for habit in Habit.all {
      standing = session.progress.coach.standing(habit)
      <div class="standing-{standing.name}">
        <dt>{advice.title(habit)}</dt>
        <dd>{advice.label(standing)}</dd>
      </div>
    }
  </dl>
}
