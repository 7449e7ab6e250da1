# Mistakes for plant_mistakes.py. Paths start at site/src, and an import is added to the file.
# These once got past every proof and test.

The printout hides each failed weld
  in: screens/record_screen.css
  change: .tools { display: none }
  to: .tools, .trace :global(.attempt[data-tone=bad]) { display: none }
  caught by: screens/printing.tests

A beam is released after a no
  in: forms/release_form.stet
  change: if not await dialog.confirm("Release this beam?", detail: detail, accept: "Release") { return }
  to: _ = await dialog.confirm("Release this beam?", detail: detail, accept: "Release")
  caught by: proof

The release's two answers are swapped
  in: forms/release_form.stet
  change: accept: "Release")
  to: accept: "Cancel", decline: "Release")
  caught by: forms/release_form.tests

Today is the date in UTC
  in: clock.stet
  change: locale.local_date(Clock.now()) else time.date(Clock.now())
  to: locale.local_date(Clock.now(), zone: "UTC") else time.date(Clock.now())
  caught by: clock.tests

WPS-301 allows 200 A
  in: rules/procedure.stet
  change: (100, 180)
  to: (100, 200)
  caught by: rules/register.tests

WPS-401 allows 10 mm plate
  in: rules/procedure.stet
  change: between(12.0, 80.0)
  to: between(10.0, 80.0)
  caught by: rules/register.tests

Q-3202 allows 16 mm plate
  in: rules/welder.stet
  change: (3.0, 12.0)
  to: (3.0, 16.0)
  caught by: rules/register.tests

# The seven that were planted in views during the build weren't written down. These are worked back
# from the checks that were added for them, with one for each thing that those read.

The dialog's drawing leaves out the new joint
  in: forms/joint_dialog.stet
  change: preview(copy beam, number, @detail, @distance, @today)
  to: preview(copy beam, number, @detail, none, @today)
  caught by: screens/beam_screen.tests

Every joint is saved as a stiffener
  in: forms/joint_dialog.stet
  change: Setup { detail: @detail,
  to: Setup { detail: :stiffener,
  caught by: screens/beam_screen.tests

A deleted record's drafts stay
  in: records.stet
  change: drafts.forget_beam(id)
  to: drafts.forget_beam(id + 1)
  caught by: drafts.tests

A weld shows its inspection's date
  in: parts/attempt_card.stet
  change: <WeldFacts weld={attempt.weld}
  to: <WeldFacts weld={Weld { ..attempt.weld, day: attempt.last_day() }}
  caught by: screens/joint_screen.tests

Every weld shows as flat
  in: parts/attempt_card.stet
  change: {weld.position.label}
  to: "Flat"
  caught by: screens/joint_screen.tests

Every repair shows as a full reweld
  in: parts/attempt_card.stet
  change: extent_text(weld.extent)
  to: extent_text(:whole)
  caught by: screens/joint_screen.tests

A needle is misplaced in its band
  in: parts/pass_table.stet
  change: :within => along
  to: :within => 100 - along
  caught by: screens/joint_screen.tests

The day's marker runs off a qualification's bar
  in: screens/welders_screen.stet
  change: share.clamp(0.0, 1.0)
  to: share
  caught by: screens/welders_screen.tests

# These are in the forms and views. They got past every test too, when they were first planted.

Correcting a joint's plates turns it into a stiffener
  in: forms/joint_dialog.stet
  change: joint?.setup.detail else Detail.stiffener
  to: Detail.stiffener
  caught by: parts/corrections.tests

Correcting a joint's plates moves it
  in: forms/joint_dialog.stet
  change: joint?.setup.distance else (beam.piece.length / 2)
  to: beam.piece.length / 2
  caught by: parts/corrections.tests

Choosing Overhead records a vertical weld
  in: forms/weld_fields.stet
  change: <option value={choice.name}>{choice.label}
  to: <option value={if choice == :overhead { "vertical" } else { choice.name }}>{choice.label}
  caught by: forms/weld_form.tests

The full record leaves out a repair's extent
  in: parts/attempt_card.stet
  change: is_repair={index > 0}
  to: is_repair={index > 1}
  caught by: screens/record_screen.tests

The final acceptance names the first inspector
  in: words.stet
  change: by {final.inspector}
  to: by {joint.attempts[0].inspections.first()?.inspector else final.inspector}
  caught by: forms/inspection_form.tests

The table of joints stops at its first page
  in: parts/joints_table.stet
  change: is_paged: false
  to: is_paged: true
  caught by: screens/printing.tests

A save that fails goes unreported
  in: record_store.stet
  change: area: :unsent
  to: area: :unsent, shows_notice: false
  caught by: full_storage.tests

An expired qualification says that it's valid
  in: screens/welders_screen.stet
  change: "Expired"
  to: "Valid"
  caught by: screens/welders_screen.tests

Deleting a record drops every beam's drafts
  in: drafts.stet
  change: place.beam == id)
  to: place.beam >= id)
  caught by: drafts.tests

# The claims and tests permitted these until the independent review.

A file is judged against the samples' last day
  in: records.stet
  import: ./rules/samples
  change: plant.add(beam, day)
  to: plant.add(beam, if day > samples.last_day { samples.last_day } else { day })
  caught by: proof

A weld is withdrawn though its draft wasn't saved
  in: parts/corrections.stet
  change: { return warn(:not_saved) }
  to: { warn(:not_saved) }
  caught by: proof

A change that wasn't saved is shown as made
  in: record_store.stet
  change: it = copy before
  to: _ = (it.beams.size, before.beams.size)
  caught by: full_storage.tests

# These are in later inspections, damaged records and the questions.

A later inspection can't be dated before an earlier one
  in: rules/joint.stet
  change: earliest = @attempts[latest].weld.day
  to: earliest = @attempts[latest].last_day()
  caught by: rules/joint.tests

The final acceptance names a weld's first inspection
  in: words.stet
  change: ?.final_inspection() is some(final)
  to: ?.inspections.first() is some(final)
  caught by: inspecting_again.tests

A save writes over damaged text that wasn't kept
  in: damaged_texts.stet
  change: { fail Refusal.damage_not_kept }
  to: { _ = Refusal.damage_not_kept }
  caught by: proof

Later damage takes the place of earlier text
  in: damaged_texts.stet
  change: Storage.set_if_unchanged(:unsent, key, none, text)
  to: Storage.set(:unsent, key.first_bytes(damaged_prefix.size) + "1", text)
  caught by: damaged_records.tests

A weld with only passes entered goes unmentioned
  in: rules/entry.stet
  change: or @rows.any(row => not row.is_blank())
  to: or @rows.all(row => not row.is_blank())
  caught by: half_entered_work.tests

# These are in inspection plans, the saved text and the drawing.

An acceptance on the wait's last day is too early
  in: rules/attempt.stet
  change: time.days_between(weld.day, @day) < wait
  to: time.days_between(weld.day, @day) <= wait
  caught by: rules/joint_model.tests

A plan is fixed only by an inspection, and not by a failure
  in: rules/joint.stet
  change: @attempts.any(attempt => attempt.has_result(@seam()))
  to: @attempts.any(attempt => not attempt.inspections.is_empty())
  caught by: rules/joint_model.tests

A plan is strengthened with no question
  in: forms/plan_dialog.stet
  change: if seen.has_result() {
  to: if seen.status_if_unreleased() == :accepted {
  caught by: proof

A new joint's wait isn't saved
  in: forms/joint_dialog.stet
  change: plan_of(@methods, @wait else return)
  to: plan_of(@methods, min(0, @wait else return))
  caught by: forms/joint_dialog.tests

The printed record doesn't mark an early acceptance
  in: parts/attempt_card.stet
  change: wait={joint.wait()}
  to: wait={0}
  caught by: inspection_plans.tests

A weld is still waiting on its first day
  in: screens/due_screen.stet
  change: due.first_day > today
  to: due.first_day >= today
  caught by: screens/due_screen.tests

The first version's records grow as they're saved
  in: rules/saved_text.stet
  change: inspections.size <= 1
  to: inspections.size < 0
  caught by: full_storage.tests

The rows of labels overlap
  in: drawings/beam_drawing.stet
  change: const row_height = 44
  to: const row_height = 30
  caught by: drawings/beam_drawing.tests

# These are in updating a beam from its file.

A beam is updated after a no
  in: record_files.stet
  change: if not await dialog.confirm(
  to: if await dialog.confirm(
  caught by: proof

An update may rewrite an inspection
  in: rules/joint.stet
  change: theirs.inspections[..count] != own.inspections
  to: theirs.inspections[..count].size != own.inspections.size
  caught by: rules/updates.tests

An update's question gives the file's mark
  in: record_files.stet
  change: "Update {seen.piece.mark} from
  to: "Update {file.piece.mark} from
  caught by: updating_beams.tests

An update drops another beam's drafts
  in: drafts.stet
  change: place.beam == id and was.joints
  to: place.beam >= id and was.joints
  caught by: half_entered_work.tests

A shear tab sticks out at the far end
  in: drawings/callouts.stet
  change: (3, 31)
  to: (3, 15)
  caught by: drawings/beam_drawing.tests

# These are in an update's losses, full rewelds, late reports, corrections and plates.

An update's question leaves out its last loss
  in: words.stet
  change: for loss in losses {
  to: for loss in losses[..max(0, losses.size - 1)] {
  caught by: words.tests

An update's question compares the file with itself
  in: record_files.stet
  change: losses_of(seen, file)
  to: losses_of(file, file)
  caught by: proof

An earlier release is drawn as needing inspection
  in: drawings/callouts.stet
  change: beam.status_of(joint)
  to: joint.status_if_unreleased()
  caught by: earlier_releases.tests

A new release passes for an earlier one
  in: forms/release_form.stet
  change: Release(name, clock.today())
  to: Release { inspector: name, day: clock.today() }
  caught by: proof

The final acceptance names the last one entered
  in: words.stet
  change: ?.final_inspection() is some(final)
  to: ?.inspections.last() is some(final)
  caught by: inspection_dates.tests

A yes writes over another tab's correction
  in: parts/corrections.stet
  change: != seen { return warn(:out_of_date) }
  to: != seen { warn(:out_of_date) }
  caught by: two_tabs.tests
