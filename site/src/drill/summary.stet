// The end of a set: how it went, and which surfaces sent its echoes.
import icons { Icon }
import widgets/dialog
import ../picture/frame
import ../picture/marks { Highlight, Tag }
import ../picture/stage { Stage }
import ../rules/hall
import ../rules/habits { Habit }
import ../words
import ./advance { Advance }
import ./advice
import ./session

pub view EchoMap() {
  live counts = session.progress.echo_counts()

  <Stage
    frame={frame.whole_hall}
    label="The surfaces that sent echoes in this set: {@counts.keys().join("; ")}"
  >
    for surface in hall.surfaces {
      count = @counts.get(surface.name) else continue
      <g class="echo-source tone-echo">
        <Highlight edge={surface.edge}/>
        <Tag edge={surface.edge} letter="{count}" is_ruled_out={false}/>
      </g>
    }
  </Stage>
}

pub view SummaryPanel() {
  live scores = session.progress.scores
  live to_work_on = Habit.all.filter(it => session.progress.coach.standing(it).is_challenged())

  <h2 id="step" tabindex="-1">"That's the set"</h2>
  <dl class="totals">
    <div>
      <dt>"Surfaces right"</dt>
      <dd>"{@scores.sum(it => Int(it.right_marks))} of {4 * @scores.size}"</dd>
    </div>
    <div>
      <dt>"Orders right"</dt><dd>"{@scores.count(it => it.is_ranked_right)} of {@scores.size}"</dd>
    </div>
  </dl>
  <ol class="rounds">
    for i, score in @scores key i {
      order = if score.is_ranked_right { "right" } else { "wrong" }
      <li aria-label="Round {i + 1}: {score.right_marks} of 4 surfaces, order {order}">
        for mark in reverse 0..4 {
          <span class="block" class.right={mark < score.right_marks}></span>
        }
        <Icon
          class="order-{order}"
          name={if score.is_ranked_right { icons.check } else { icons.x }}
        />
        <small>"{i + 1}"</small>
      </li>
    }
  </ol>
  <p class="outlook">
    if @to_work_on.is_empty() {
      "No habit needs a challenge just now. The next set will keep looking for them."
    } else {
      "The next set will keep challenging you on {words.listed(@to_work_on.map(it => advice.title(it).lower_ascii()))}."
    }
  </p>
  <Advance label="Start another set" on.press={session.next_set()}/>
  <button class="ghost" on.click={await ask_to_forget()}>"Forget my progress"</button>
}

fn ask_to_forget() {
  detail = "The drill will start again from its first round, knowing nothing about your habits."
  if await dialog.confirm(
    "Forget your progress?",
    detail: detail,
    accept: "Forget it",
    is_destructive: true,
  ) {
    session.forget()
  }
}
