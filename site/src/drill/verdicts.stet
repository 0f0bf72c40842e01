// Her marks beside the truth, once they've been checked.
import icons { Icon }
import ../picture/marks { Highlight, Mark, Tag }
import ../picture/rays { Ray }
import ../rules/round { Letter }
import ./reasons
import ./session

pub view TruePaths() {
  for letter in Letter.all {
    question = session.attempt.round.question(letter)
    edge = question.surface.edge
    <g class="reveal tone-{letter.name}" class.aside={(session.selected else letter) != letter}>
      <Highlight edge={edge}/>
      if question.outcome is :heard(path) { <Ray path={path}/> }
      <Tag edge={edge} letter={letter.label} is_ruled_out={not question.is_heard()}/>
      if session.attempt.answer(letter) is some(:spot(spot)) { <Mark edge={edge} spot={spot}/> }
    </g>
  }
}

// A surface's letter and name, with how her answer did.
pub view Judged(letter: Letter) {
  <span class="letter">{letter.label}</span>
  <span class="title">
    {session.attempt.round.question(letter).surface.name}
    if session.attempt.verdict(letter) is some(verdict) {
      <small class="verdict" class.right={verdict.is_right()}>
        <Icon name={if verdict.is_right() { icons.check } else { icons.x }}/>
        {reasons.on_mark(verdict)}
      </small>
    }
  </span>
}
