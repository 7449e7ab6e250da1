import icons { Icon }
import ../checks { Answer, Check }
import ../tone { Tone }

pub view CheckList(checks: [Check]) {
  <ul class="checks" aria-label="Checks">
    for index, item in checks key index {
      <li data-tone={answer_tone(item.answer)}>
        <span class="mark"><AnswerIcon answer={item.answer}/></span>
        <div>
          <b>{item.title}</b>
          for line, reason in item.reasons key line { <p>{reason}</p> }
        </div>
      </li>
    }
  </ul>
}

table answer_tone(answer: Answer) -> Tone {
  :met         => :good
  :not_met     => :bad
  :not_checked => :neutral
}

view AnswerIcon(answer: Answer) {
  match answer {
    :met => <Icon name={icons.check}/>
    :not_met => <Icon name={icons.x}/>
    :not_checked => <Icon name={icons.minus}/>
  }
}
