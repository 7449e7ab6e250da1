// The fields that say who made a weld, when and how.
import ../clock
import ../rules/entry { Entry }
import ../rules/procedure { Procedure }
import ../rules/terms { Position }
import ../rules/welder { Welder }
import ../words { extent_text }

pub view WeldFields(edit entry: Entry) {
  <div class="fields">
    <label>
      "Procedure"
      <select id="procedure" disabled={@entry.extent == :local} value={edit @entry.procedure}>
        <option value="">"Choose…"</option>
        for choice in Procedure.all {
          <option value={choice.name}>"{choice.code} {choice.title}"</option>
        }
      </select>
    </label>
    <label>
      "Position"
      <select id="position" value={edit @entry.position}>
        <option value="">"Choose…"</option>
        for choice in Position.all { <option value={choice.name}>{choice.label}</option> }
      </select>
    </label>
    <label>
      "Welder"
      <select id="welder" value={edit @entry.welder}>
        <option value="">"Choose…"</option>
        for choice in Welder.all {
          <option value={choice.name}>"{choice.full_name} ({choice.stamp})"</option>
        }
      </select>
    </label>
    <div class="dated">
      <label>"Welding date" <input id="day" type="date" value={edit @entry.day}/></label>
      <button type="button" on.click={@entry.day = clock.today()}>"Today"</button>
    </div>
  </div>
}

// `local_procedure` is none if a local repair isn't allowed.
pub view ExtentField(edit entry: Entry, local_procedure: Procedure?) {
  if local_procedure is some(procedure) {
    <fieldset class="fields" aria-label="Extent of the repair">
      <label class="choice">
        <input
          type="radio"
          name="extent"
          aria-label={extent_text(:local)}
          checked={@entry.extent == :local}
          on.change={(@entry.extent, @entry.procedure) = (:local, procedure)}
        />
        <span>
          {extent_text(:local)}
          <small>"The old passes stay, so {procedure.code} still applies."</small>
        </span>
      </label>
      <label class="choice">
        <input
          type="radio"
          name="extent"
          aria-label={extent_text(:whole)}
          checked={@entry.extent == :whole}
          on.change={@entry.extent = :whole}
        />
        <span>{extent_text(:whole)}<small>"All of the old weld has been cut out."</small></span>
      </label>
    </fieldset>
  } else {
    <p class="alert">
      "Metal that failed its checks can't stay in the joint. Have the whole weld cut out, and enter the new one here."
    </p>
  }
}
