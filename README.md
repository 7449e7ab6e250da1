# Steel Weld Record

Steel Weld Record is a web page on which an inspector documents a steel beam's welds before the beam
leaves the plant. For each joint she enters the readings of every *pass*, which is one run of the
torch. The page checks them against the chosen procedure, and checks that the welder was qualified
that day. It then traces the joint through its inspections and repairs to its final acceptance.

The page has no server, and keeps its records in the browser. The procedures and the welders are
made up, so it certifies no real steel. It's written in Stet, whose pages are experimental, and it
has been tried only in Chromium.

## Using it

Run `stet run` in this folder, and open the address that it prints. A new browser starts with two
sample beams. B-117 has been released, and G-204 is still being worked on.

### An example, from a weld to its acceptance

The dates here are shown as a browser in US English shows them.

1. Click **G-204**, and then **J7 End plate at 12,000 mm**. The joint is "Not welded".
2. Choose the procedure **WPS-101 Flux-cored fillets**, the position **Flat** and the welder **Ada
   Okafor (W11)**. Set the welding date to January 4, 2027.
3. For pass 1, type a current of **250**, a voltage of **28** and a speed of **300**. Its heat input
   shows as 1.40. The three checks say "WPS-101 covers this joint", "Ada Okafor was qualified on Jan
   4, 2027" and "Every pass is within WPS-101".
4. Click **Record weld**. The joint now "Needs inspection", and its weld says "Owes: Any method.
   First day that counts: Jan 4, 2027."
5. Type **Mei Lin** as the inspector, set the inspection date to January 5, 2027, and leave the
   method as Visual. Choose **Accept**, and click **Record inspection**. The joint is "Accepted".
6. Click **Beam G-204**, and then **Full record**. It shows 4 of 7 joints accepted, 29 passes
   checked, 4 failures and 2 repairs. Under J7 it says "Final acceptance: first weld, by Mei Lin on
   Jan 5, 2027".

G-204 can't be released yet. J2 borrowed another procedure's limits, J4's welder was between
qualifications, and J3's second repair needs inspection.

### The rest of the job

- To start a record of your own, click **New beam**, and then **Add joint** for each joint.
- A weld that fails its checks or an inspection opens a form for its repair, linked to the failure.
- **Inspections due** lists the inspections that are owed on all beams.
- Once every joint is accepted, click **Sign and release** on the beam, and print its full record.
- The beam's menu has **Download a copy**. In another browser, **Open a file** adds that beam, or
  updates it if it's already there.

## The rules

A *result* is an inspection, or a weld's failure of its checks. A weld that passes its checks
*conforms*, and has no result until it's inspected.

### Checking a weld

- **One procedure** has to cover a weld's shape, its position, both plates and every pass.
- **One qualification** has to cover the process, the position and both plates, and be valid on the
  welding date. Its first and last days count. A weld has one welder and one date.
- **Heat input** is volts × amps × 60 ÷ speed ÷ 1000, in kJ/mm, with no factor for the process's
  efficiency. A reading may sit on a limit, but is never rounded into one.
- **A voltage or a plate's thickness** may have a decimal comma or spare zeros, as in "12,50". It's
  never rounded, so "12.55" is refused.
- **Verdicts aren't stored,** but are worked out afresh. So a procedure or a qualification is never
  edited once it's published.

### Inspection plans

- **A joint's plan** has the methods that it requires, and a wait of 0 to 7 whole days. A joint that
  requires no method, as in the samples, has no plan and no wait.
- **A new joint starts with Visual,** plus Ultrasonic for a groove weld, and no wait. The methods
  follow the kind of joint until the inspector changes one, whatever the wait. In "Edit joint" they
  follow it too, if they're still the usual ones for its kind.
- **A plan changes freely** until its joint has a result. From then until release, it can only gain
  methods or a longer wait, after a question. That may undo an acceptance.

### Inspections and repairs

- **An acceptance counts** if it's dated at least the wait after its own weld, by the plan as it now
  stands. One that's dated sooner is recorded, and marked "Too early to count".
- **A weld owes each method in the plan,** until that method has an acceptance of this weld that
  counts. Plan or no plan, it also owes each method that rejected an earlier weld, until that method
  has an acceptance that counts on a later weld which hasn't been cut out. Methods may come in any
  order, and the form starts on the first one that's owed.
- **A weld is accepted** once it has an acceptance and owes nothing, unless it has failed. Until
  then it needs inspection. It can be inspected again until its beam is released, any number of
  times and by any method. Its final acceptance is the one with the latest date, or of several, the
  last entered.
- **A rejection always fails the weld,** even an accepted one. That counts as one failure, and opens
  a repair. A failed weld takes no further inspection.
- **A repair never erases a result,** and needs its own inspection. It starts the plan and the wait
  afresh.
- **A local repair** leaves the old passes in the joint, so it has to use their procedure, and it
  cuts out no acceptance. **A full reweld** cuts them all out, so it may use another procedure, and
  it owes every method that has ever rejected the joint. A weld that failed its checks always needs
  a full reweld.
- **"Inspections due"** lists every joint that needs inspection, by the first day that counts, and
  then by mark and joint number. Marks sort without regard to case, and P-2 comes before P-10. A day
  after today is marked "Waiting".

### Dates

- **A date after today is refused,** and today is the device's own. An inspection's date starts as
  the day that its form was opened or its draft begun, and stays so overnight.
- **An inspection may have any date from its weld's to today,** even if a later one was entered
  first, which makes it a *late report*. Inspections show in the order entered, and each counts by
  its own date. A repair or a release can't be dated before any weld or inspection that it follows.

### Correcting and removing

- **A result is never edited,** so the page asks before it records a weld that fails its checks.
- **A weld with no result can be corrected.** It's off the record until it's recorded again, so the
  page asks first.
- **A joint with no weld on record** can have its plates changed, or be removed after a question.
  That includes a joint whose first weld is being corrected.
- **Any record can be deleted whole,** after a question, even once it's released. That works however
  full the storage is, unless it holds damaged text that there's no room to keep.

### Releasing a beam

- **A beam is released** only if it has joints and all are accepted. Its record is then locked, with
  its plans. A file whose release breaks a plan is refused.
- **An earlier release stands.** That's one signed by a version of the page in which a cut-out
  weld's acceptance still answered a rejection. Its beam is held to that rule, and opens with every
  joint accepted. No other record or file is excused.

### Half-entered work

- **What's typed in a weld's or an inspection's form is kept** until it's recorded. A weld is *half
  entered* while its form differs from how a new one for that joint would start, even during a
  correction. An inspection is half entered from its first change until it's recorded or canceled.
- **A download has only what's on record.** It goes ahead, with a warning that names each joint that
  has half-entered work.
- **A question says what would be lost.** A release's names each joint with a half-entered
  inspection. A joint's removal says whether a weld goes too, but doesn't speak of an inspection.
- **An update ends the work** on each joint that it changes, or on every joint if it releases the
  beam, and its question names those joints. Work on any other joint is kept.
- **A yes is refused** if another tab has since begun work that the question would have named.

### Updating a beam from a file

- **A file whose mark is already here updates that beam,** after a question, whole or not at all.
  The record then has the file's details, joints and release, at its old address and place in the
  list. Nothing is merged, so an edit or a weld with no result that's only here is lost. If the two
  are the same, there's no question. A joint that's added later gets a number that neither has used.
- **The question names each loss:** a release, each of the beam's details that would change, and
  then, joint by joint, a joint that would go, a kind, place or plates that would change, a plan
  that would ask for less, with both plans, and a recorded weld that would go or change. Work that
  the file only adds isn't named. A long list scrolls, under a count of its changes.
- **An update never loses a result.** A file is refused, with no question, if it lacks or alters an
  inspection, a weld that has a result or that weld's joint, or has a weaker plan for such a joint.
  So is one that differs from a released record, one that couldn't be opened as a new beam, and one
  whose mark several beams here have.

### Saving, and damaged records

- **A change or an update is refused** if another tab has changed what it's about, or if it can't be
  saved.
- **If the saved records are damaged,** each beam that's sound by itself still shows. The samples
  take their place only if the text isn't JSON with a list of beams.
- **Damaged text is never lost without a yes.** Every screen warns of it, and offers each text as it
  was found, until it's discarded after a question. If there's no room for a copy, as when the
  records fill over half of the storage, changes are refused until then.

### Drawings and printouts

- **A drawing's labels** keep their size, and take more rows when they're crowded. A cover plate, a
  lifting lug or a shear tab near an end is drawn just far enough in to stay on the beam.
- **Every printed sheet** of a beam has its mark and a number, such as "Sheet 4 of 6". Every weld
  names its joint, and does so again on each sheet that it runs on to.

## Limits

### Mistakes that can't be mended

- A weld that failed because of a mistyped plate that no procedure covers can never be mended, so
  its beam's record has to be entered again.
- A date from a wrong clock can't be mended. If an inspection is recorded on a device whose clock is
  a year ahead, other browsers refuse the beam's file until that day. Once the clock is put right,
  no repair or release that follows the inspection can be recorded until that day either.
- A method that's added by mistake to a joint with a result can't be taken off, and has to be done.
  A plan's changes aren't dated or signed, and the record gives only the plan as it stands.

### Files and marks

- If the office and the tablet both record results on one beam, neither's file updates the other, so
  one side's results have to be entered again on the other.
- After a record is deleted, an older copy can be opened in its place, without the later failures.
- A file doesn't say when it was made. So an older one with the same results is offered as an update
  too, and a yes takes back the later edits, joints and uninspected welds that its question names.
- A file from a time zone where it's already tomorrow may not open until it's tomorrow here too.
- A beam whose mark was changed in only one browser opens in the other as a new beam.
- Marks that differ only by a kind of hyphen or an invisible character, as one that's pasted from a
  drawing may, are two beams.

### Older versions of the page

- Don't go back to an older version, since that can hide whole beams. One that doesn't know of late
  reports takes a beam that has one for damaged, and the earliest may take all of the records for
  damaged, and save the samples in their place. This version then offers the hidden records only
  as damaged text, which it can't open. A version that doesn't know of plans drops them all at its
  first save, with no warning.
- Reload any tab that was left open from an older version. Its save is refused if the records now
  hold something that it would drop, such as a plan. But it isn't always stopped, and may still save
  the records without a beam that it takes for damaged.
- A release is taken for an earlier one if it lacks `rules_version`. That includes one that's signed
  in an old tab, saved again after going back to an older version, or written into a file by hand.

### The browser

- Chromium holds about 1,450 beams like G-204, if they have no plans. A browser that allows no
  storage can't record anything.
- When the storage is full, the page advises a reload, which loses the weld that was just typed.
  Delete an old record first, with no reload, and the weld is kept and can be recorded.
- A browser has no lock on its storage, so of two saves within milliseconds, one may be lost.
- A tab that was frozen may not have heard of another tab's half-entered work yet. A release or a
  joint's removal there can end that work without naming it.
- Saved text with a repeated mark, a blank name or a date after today still loads.
- A sheet's mark and number are in its top margin. So they need Chromium 131 or later, and may be
  missing in other browsers, or if the print dialog's margins are set to None.

## What's proved

Stet's prover shows that these hold for every input. The claims are in site/src, in rules/,
checks.stet, clock.stet and app.stet.

### The verdict

- A weld conforms exactly when its one procedure covers all of it, and one of its welder's
  qualifications covered the work on that day.
- The heat input that's worked out is within 0.01 of the exact value, and is inside the limits
  exactly when that is.
- The three checks, of the procedure, the welder and the passes, each give the right answer, for a
  recorded weld and for a filled-in form. So all three pass exactly when the weld conforms.

These take as given the tables of procedures and qualifications, and which kinds of joint are
fillets or grooves. Those, and the checks' wording, are only tested.

### The forms

- The weld form gives a weld exactly when its four fields are filled in, a pass has been typed, and
  every row down to the last typed one can be read.
- That weld has the form's procedure, welder, date, position and extent. It has each typed pass, in
  order, with each reading from its own column, and no other pass.

These start from the form's values. That the fields on the screen set those, and that spaces and a
decimal comma are read rightly, is only tested.

The inspection form gives an acceptance exactly when Accept was chosen for the weld as it now
reads, and not as it was before a correction. That the buttons set that choice, and that Reject
gives a rejection with the chosen defect, is only tested.

### The records

- In an accepted joint, every pass that hasn't been cut out keeps to the same procedure, and was
  made by a welder who was qualified that day.
- A weld that hasn't failed is accepted exactly when it has an acceptance and owes nothing. What it
  owes, and which acceptances are too early, are just as the rules above say.
- An accepted joint's latest weld passed an inspection of its own, and failed none. Each weld before
  it failed, and each method that rejected one has passed a later one that hasn't been cut out,
  after the wait. Earlier releases aside, a beam is released only if every joint is so.
- No inspection is dated before its weld, and no repair or release before an inspection that it
  follows. A weld's final inspection has its latest date, and of several, was entered last.
- In any released beam, every joint counts as accepted. Its latest weld conforms, was rejected by
  nobody, and has itself passed every method in the plan, after the wait. That an earlier release
  answered each rejection by its own rule is only tested.
- Until the release, a weld that hasn't failed can always be rejected, on any date from its welding
  to today. The beam is then not ready to sign.
- A change goes through exactly when the rules allow it. It's then kept as it was given, and the
  other joints and beams stay as they were. One that's refused changes nothing.
- A change to a joint or to a beam's details is refused if that's no longer as it was seen. So is a
  signature or a deletion, if anything on the beam has changed.
- No change, short of deleting a whole record, removes or alters an inspection, a weld that has a
  result or the plates that it was judged on, or changes a released beam. Nor does one take a method
  from the plan of a joint that has a result, or shorten its wait.
- A beam can be signed exactly when it has joints, all were accepted by the signature's date, that
  date isn't after today, and it hasn't been signed.
- No change or opened file brings in a date after today, or gives two beams the same mark.
- A beam is started, opened or updated only if it passes the check of its mark, names and joint
  numbers. What that check looks for is only tested.

### Updates from a file

- An update goes through exactly when all of these hold:
  - The record hasn't changed since it was seen, isn't released, and is the only one with that mark.
  - The file passes the check of its mark, names and joint numbers, and has no date after today.
  - For each joint that has a result here, the file has those results, the same kind, place and
    plates, and a plan that's no weaker.
- The record then has the file's details, joints and release, at the same address and place in the
  list. No other beam changes, and a refused update changes nothing.
- No update makes a failed joint good without a new weld.
- A file is offered as an update exactly when that would go through and the two differ. It's called
  up to date exactly when the only beam with its mark has the same details, joints and release.
- The list of an update's losses has each one that the rules above name, and nothing else. A joint
  that isn't on it keeps its kind, place, plates and recorded welds, and a plan that's no weaker.

The proofs about records and updates cover changes in memory, and don't stop other code from
replacing the records whole. Saving is only tested. So is that a form or a question passes on the
right beam and joint, as they were when it opened.

### The inspections due

The list has the joints that need inspection and no others, each with the methods that it owes and
its first day, and the earliest day is first. That none is listed twice, the order within a day, and
"Waiting" are only tested.

### The page

These assume that the page runs as Stet's experimental model of a page says.

- It deletes a record, releases a beam, removes a joint, records a weld that fails its checks, takes
  a weld off the record to be corrected or changes the plan of a joint that has a result only after
  a yes. What a file brings has just the update's one question.
- It updates a beam from a file only after a yes to a question that was made from that update's
  list of losses. Putting the list into sentences is only tested.
- It drops what's half entered for an update's changed joints only once the update is saved. Which
  of those entries go is only tested.
- It never signs a release that would be taken for an earlier one.
- It discards a damaged text only after a yes. It saves the sound beams over that text only after a
  yes, or once a copy is kept. That no other save touches the text is only tested.
- It takes a weld off the record to be corrected only once a copy is saved for the form. That the
  copy reads back as the same weld is only tested.
- It judges each new date against the clock's date in the inspector's own time zone, if the browser
  knows that. The device's clock is trusted.

Here "saved" and "kept" mean that the page's saving code said so. That it's right is only tested.
Apart from an update's, so is which question was asked, and what that names.

## What's checked as the page runs

Each saved beam and opened file is checked as it's read, and refused if its history breaks a rule.
Files aren't signed, so one that's been edited into another history that keeps the rules will open.

## What's only tested

Tests try these on examples, and nothing proves them.

- No procedure or qualification has been edited, removed or backdated since it was published.
- Records, files and drafts from older versions open with the same results, and every screen shows
  an earlier release's joints as accepted.
- The saved text reads back whole, and is no longer than an older version made it.
  test/many_beams.py deletes one of 1,440 old beams in a real browser, and updates another.
- The page shows the right figures, sentences, tables, gauges and drawings, including those of the
  example above. test/badge_colors.py compares the badges' colors in a real browser.
- Whatever is done to a beam in one browser alone comes back whole as an update, and a file that's
  refused is given the right reason.
- The forms hand the rules what was entered, and start on the right plan and method.
- The printout has every word of the record, with each failure, pass and joint. Those tests use
  print styles at an A4 sheet's width.
- Each sheet has its mark and number, and no line of a weld is on a sheet without its joint's name.
  test/printed_sheets.py reads the text of real PDFs from Chromium, on A4, Letter and other sizes.
  No test sees a printout's colors or drawings, text that overlaps, a real printer, another browser
  or the print dialog's settings.
- A half-entered weld or inspection outlasts a link, a reload or a crash, and is the same in every
  tab. What's typed in a dialog isn't kept.
- A download's warning and each question name the right half-entered work.
- Damaged text is separated into beams, and the warning offers each text as a download.
- A change is saved, or else refused, even with two tabs at once or with full storage.

slow/plant_mistakes.py plants each mistake in slow/mistakes.txt in a copy of the project, and fails
unless a proof or a test catches it. It takes a long time, so the gate doesn't run it.

## The code

Check a change with `stet prove --thorough` and `stet test --thorough --scripts`, which needs
Chromium and Python 3.10. The code is in site/src.

- rules/ has the rules, with no vars or views. To show a joint's status, call `Beam.status_of`.
  rules/release.stet has the one exception, an earlier release.
- records.stet makes each change, and record_store.stet saves it. drafts.stet keeps half-entered
  work, and damaged_texts.stet keeps what couldn't be read.
- formats.stet describes what each version of the page has saved.
- checks.stet and words.stet put verdicts into sentences, and tone.stet names the colors.
- screens/, forms/, parts/ and drawings/ have the views.
- Each file of tests is named for its module or its subject. Their shared helpers are in steps.tests
  and rules/fixtures.tests.

For a revision or a renewal, add a row to rules/procedure.stet or rules/welder.stet, and don't edit
or backdate one. Enter each new row in rules/register.tests too, whose tests `stet accept` doesn't
clear. The last qualification ends in 2031.

The page uses Stet's look, data_table, dialog, menus, toasts, uploads and icons. It leaves out
these parts:

- **data_table's grid,** since a pass is checked at each key, and a half-typed one has to be kept.
  The passes are a data table with fields in its cells.
- **combobox** and its MultiSelect, since no list has more than seven choices. A plan's four methods
  are checkboxes.
- **tabs and tree_view,** since each joint has an address, and its repairs are a plain chain.
- **zoomable,** since the drawing is a sketch whose labels keep their size, and each is also a row
  in the table.
- **diff_view,** since an update's question gives only the losses, each as a sentence.
- **tooltips,** since every reason has to show on a touch screen and on paper.
