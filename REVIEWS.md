# Reviews

## 2027-01-08, at 838293c

**No bug found.** The built page was driven in Chromium, with a second origin as the tablet.

Tried:

- **Updates:** a no, Escape, Back, a double click and a yes. The same file twice, an older file, a
  half-entered weld on a changed and an unchanged joint, and another tab that types or deletes
  during the question. Full storage, and damaged records.
- **Files:** empty, cut short, doubled, deeply nested, with a byte order mark, and all the records
  in place of one beam. Files edited to drop or alter a result, repeat a joint, break a plan, add or
  undo a release, or have a later date.
- **Entries:** readings on and just past the limits, commas and extra decimals, the days around a
  welder's lapse, odd marks, and double clicks on the buttons that record.
- **Size:** 300 joints with 6,280 passes, and a weld of 300. The slowest screen was the full record,
  at about 8 s. Printouts of the beam, that weld and the inspections due had every row.
- **Drawing:** shear tabs at both ends.

Not tried: earlier versions of the page, a browser crash, and any browser but Chromium.

### For the owner to decide

README.md or a claim names each of these gaps, and each was seen. The worst is first.

1. **An update can release a beam without work that the office asked for.** Take P-1, with one
   unwelded stiffener, to the tablet. In the office, add Ultrasonic and a wait of 2 days to J1's
   plan, and add J2. On the tablet, weld J1, accept it visually that day, and release the beam. The
   office's question says only "The file's details, joints and welds replace the ones here. Every
   result is kept." After a yes, P-1 is released and locked at 1 of 1, with no ultrasound and no J2.
   Should the question name a release, and the plans and joints that would go?
2. **An update erases recorded welds without naming them.** Download G-204, record a conforming weld
   on J7, and open that file. After the same question and a yes, J7 is "Not welded", and there's no
   undo. A half-entered weld would have been named. Another project's beam that shares a mark
   replaces a record in the same way, if that has no result yet.
3. **A rejection can't be recorded on its true date if a later acceptance was entered first.** In
   the office, accept G-204's J3 by ultrasound on Jan 8. On the tablet, reject it by radiography on
   Jan 7. Each refuses the other's file. README.md says to enter one side's results again, but the
   office refuses a date before Jan 8, and the tablet's failed weld takes no inspection. So the
   office shows J3 as accepted until the rejection is misdated, or its record is deleted. A
   laboratory's report that comes late meets the same refusal in one browser.
4. **Deleting a record and opening an older file erases failures.** Reject G-204's J6, delete the
   record, and open a file from before. J6 is accepted again, with no trace. That's also the nearest
   way around a refused update.
5. **A wrong clock leaves a date that can't be mended.** With the tablet a year ahead, accept J3 on
   the date that the form offers. The office refuses the file until that day. Once the clock is put
   right, the tablet refuses a rejection of J3 too.
6. **A mistyped plate can't be mended after a failed weld.** With 140 mm for 14, the joint can never
   be accepted or removed. The form does warn first.
7. **A changed mark makes a second record.** Rename G-204 to G-204A on the tablet, and its file opens
   in the office with no question. The old G-204 stays beside it.
8. **Of two saves in the same millisecond, one is lost with no warning.** A script started a beam in
   each of two tabs at once, and one was lost in all 8 tries. A person is unlikely to manage that.

## 2027-01-08, at f3ca83b

**No bug found.** The built page was driven in Chromium, where the review above didn't look.

Tried:

- **Crashes:** the browser was killed after an inspection, a correction, a deletion, an update and a
  save over damaged text, with drafts in two tabs, and with 1,400 beams. Only a kill within 0.1 s
  of a save lost it, and that inspection was back in its form.
- **Earlier versions:** records, drafts and files made in builds of 1869c22, 9d64321, eb23c8e and
  4e9b8b4. An old tab left open, whose save was refused, and going back to an old build.
- **The proved rules, as the browser runs them:** 1,000 random joints near the limits, against a
  separate model. Every verdict, status, method owed and first day agreed, as did the order of 640
  inspections due.
- **Typing:** 120 passes by real keys, fast keys on a slowed processor or with the same form in a
  second tab, half-typed dates, and odd characters in marks.
- **Tabs:** Back and Forward between drafts and during a question, a frozen tab, and one that came
  back from the browser's cache.
- **Devices:** touch on a tablet and a phone, scrolling and sorting 120 joints, and five languages
  and time zones.

Not tried: any browser but Chromium, a real tablet's keyboard, and a power cut.

### For the owner to decide

Each of these was seen, and they add to the eight above. The worst is first.

9. **A full reweld can be accepted without the method that once rejected its joint.** G-204's J3 has
   no plan, and ultrasound rejected it on Dec 21. Accept its repair by ultrasound, then inspect it
   again and reject it visually for a crack. Record a full reweld. It owes only Visual, and is
   accepted on that, though all the metal that ultrasound passed has been cut out. README.md's rule
   allows this. Should a full reweld owe such a method again?
10. **"Correct the latest weld" takes the weld off the record at one click, and has no Cancel.**
    Click it on G-204's J3, and leave. The repair is then only in its form, and J3 drops out of
    "Inspections due". A download lacks it, with no warning. In the office, that file takes G-204
    from 28 passes and 2 repairs to 26 and 1, after the question in gap 2.
11. **With full storage, the page's first advice loses the weld that was just typed.** Type J7's
    weld with no room left, and record it. The page says that it couldn't be saved, and "Reload the
    page." After a reload the form is empty. Deleting an old record first, with no reload, keeps the
    weld and lets it be recorded.
12. **Going back to an early version can cost more than the plans that README.md names.** Start P-1,
    and reject G-204's accepted J6. Serve 9d64321, start a beam there, and return to this version.
    P-1 is gone, and G-204 is the sample again, with J6 accepted. The page warns, and offers the
    sound records as damaged text, but can't open that. Going back to eb23c8e lost only a plan, which
    made a joint that owed ultrasound accepted, with no warning.
13. **Marks that look the same can be two beams.** "G-204" with a non-breaking hyphen or a zero-width
    space, as pasted from a drawing, is started beside G-204.
14. **A plate of "12.50" is refused,** though it's exactly 12.5.
