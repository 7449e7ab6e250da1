import ../checks { Check }
import ./badges { StatusIcon }

pub view CheckList(checks: [Check]) {
  <ul class="checks" aria-label="Checks">
    for index, item in checks key index {
      <li data-status={item.status}>
        <span class="mark"><StatusIcon status={item.status}/></span>
        <div>
          <b>{item.title}</b>
          for line, reason in item.reasons key line { <p>{reason}</p> }
        </div>
      </li>
    }
  </ul>
}
