# Steel Weld Record

A page on which an inspector documents a steel beam's welds before it leaves the plant. It works out
each pass's heat input, checks it against the chosen procedure and the welder's qualifications on
the day, and traces each joint through its repairs to its final acceptance.

It has no server, and keeps its records in the browser. The procedures and the welders are made up,
so it certifies no real steel. It's written in Stet, whose pages are experimental, and has been
tried only in Chromium.

## Using it

Run `stet run`, and open the address that it prints.

1. **Open a beam,** or start one and add its joints. In the sample G-204, J2 borrowed another
   procedure's limits, J4's welder was between qualifications, and J3 is on its second repair.
2. **Enter a joint's weld:** the procedure, position, welder and date, and then each pass. The
   gauges, the cross section and the checks follow as you type, and a half-filled weld is kept.
3. **Inspect it.** A weld that fails its checks or its inspection opens a repair, linked to it.
4. **Sign and release** the beam once every joint is accepted, and print the full record. The beam's
   menu downloads a copy, which opens in another browser.

## Open questions

The brief leaves these open, and this is how the page answers them.

- **Must a repair use the joint's procedure?** A *local repair* must, since the old passes stay in
  the joint. A *full reweld* cuts them all out, so it may use another. Otherwise a joint that was
  welded by the wrong procedure could never be mended. A weld that failed its checks always needs a
  full reweld.
- **What about a typing slip?** A conforming weld can be corrected until it's inspected, and a
  joint's plates until it's welded. A failure can't be, so the page asks before recording a weld
  that fails its checks.
- **Can a record be deleted?** Only whole, after a question, and even once it's released.

## The rules

- **One procedure** covers a weld's shape, its position, both plates and every pass.
- **One qualification** covers the process, the position and both plates, and was valid on the
  welding date. Its first and last days count. A weld has one welder and one date.
- **A repair never erases a result,** and needs its own inspection. If an inspection found the
  defect, later ones use the same method.
- **Heat input** is volts × amps × 60 ÷ speed ÷ 1000, in kJ/mm, with no factor for the process's
  efficiency. A reading may sit on a limit, but is never rounded into one.
- **Dates run in order,** from weld to inspection to repair to release, and a date after today is
  refused.
- **A beam is released** only if it has joints and all are accepted. Its record is then locked.

## What's proved

These hold for every input, by claims in site/src/rules.

- A weld conforms exactly when its one procedure covers all of it, and one of its welder's
  qualifications covered the work on that day.
- The heat input that's worked out is within 0.01 of the exact value, and is inside the limits
  exactly when that is.
- In an accepted joint, every pass that hasn't been cut out keeps to the same procedure, and was
  made by a welder who was qualified that day.
- An accepted joint's latest weld passed an inspection of its own, dated no earlier than the weld.
  Each weld before it failed, the dates are in order, and all the inspections used one method.
- No change to the records, short of deleting a whole one, removes or alters a failed or accepted
  result, or the plates that it was judged on.
- A beam can be signed exactly when it has joints, all were accepted by the signature's date, that
  date isn't after today, and it hasn't been signed. None of a beam's own methods changes it then.
- No row that has anything typed in it is left out of the weld that's read from the form.

A claim in app.stet also proves that the page calls its function for deleting a record only after a
yes.

## What's only tested

- Everything that the page shows: its figures, sentences, tables, gauges and drawings.
- That the forms hand the rules what was entered, with today's date, and read its numbers rightly.
- That a fair inspection or correction goes through, and that no two beams share a mark.
- Saving, two tabs at once, and refusing saved text or a file whose history breaks a rule.

The printout was checked by eye. Files aren't signed, so one that's been edited into another
history that keeps the rules will open.

## The code

In site/src, rules/ has no vars or views. records.stet and drafts.stet hold what's saved, and
checks.stet and words.stet put verdicts into sentences. The views are in screens/, forms/, parts/
and drawings/. Check a change with `stet prove --thorough` and `stet test --thorough --scripts`.

Verdicts are worked out afresh from rules/procedure.stet and rules/welder.stet. So add rows there
for a revision or a renewal, and don't edit or backdate one. The last qualification ends in 2031.

The page uses Stet's look, data_table, dialog, menus, toasts, uploads and icons. It leaves these:

- **data_table's grid,** since a pass is checked at each key, and a half-typed one has to be kept.
  The passes are a data table with fields in its cells.
- **combobox,** since no list has more than seven choices.
- **tabs and tree_view,** since each joint has an address, and its repairs are a plain chain.
- **zoomable,** since the drawing is a sketch, and each of its labels is also a row in the table.
- **tooltips,** since every reason has to show on a touch screen and on paper.
