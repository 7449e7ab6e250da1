import icons { Icon }
import router
import unicode
import widgets/dialog
import ../clock
import ../drafts
import ../parts/problem { Problem }
import ../rules/beam { Beam }
import ../rules/release { Release }
import ../warnings { apply_or_warn, warn }

pub view ReleaseForm(id: Int, beam: Beam) {
  var inspector = drafts.inspector
  var problem: Text? = none

  action sign(seen: Beam) {
    skip if running

    name: Text = unicode.trim(@inspector)
    @problem = if name.is_empty() { "Enter your name to sign." } else { none }
    if @problem is not none { return }
    begun = drafts.ended_by_release(id, seen)
    detail = "Its record is signed with today's date and locked. No joint can be added afterward."
      + begun
        .map(it => " The inspection begun for J{it} isn't recorded, and never can be.")
        .join("")
    if not await dialog.confirm("Release this beam?", detail: detail, accept: "Release") { return }
    if drafts.ended_by_release(id, seen) != begun { return warn(:out_of_date) }

    drafts.remember_inspector(name)
    if apply_or_warn(id, :sign(seen, Release(name, clock.today()))) {
      router.push("/beams/{id}/record")
    }
  }

  <form aria-label="Release" on.submit={sign(beam)}>
    <hgroup>
      <h2>"Every joint is accepted"</h2><p>"Sign the record, and the beam may leave the plant."</p>
    </hgroup>
    <label>"Signed by" <input autocomplete="name" value={edit @inspector}/></label>
    <button class="primary"><Icon name={icons.stamp}/>"Sign and release"</button>
    <Problem text={@problem}/>
  </form>
}
