// What each version of the page has saved, and under which keys. All of it still has to open.
//
// The records are one JSON text, a Plant, and a downloaded file is one Beam. A weld is in either of
// two forms, which may be mixed. `Attempt` reads both, and rules/saved_text.stet chooses.
//
//   short  {"weld": …, "inspection": …}, with at most one inspection
//   long   {"stet_version": 2, "weld": …, "inspections": […]}
//
//   Version | Welds in the records    | Welds in a file | What it added
//   first   | short                   | short           |
//   second  | long                    | long            | several inspections of one weld
//   third   | short wherever it fits  | long            | a joint's `plan`
//   fourth  | short wherever it fits  | long            | a release's `rules_version`, late reports
//
// This is the fourth. A field that was added is optional, so older text reads without it. A release
// that was signed in any of the first three is an earlier release (see rules/release.stet).
//
// The keys are in the storage's :unsent area, which outlasts a crash, unless a comment says :local.

pub const records_key = "records"

// Stet's slot puts a copy of the records here if a save leaves out any field that their text had.
// So it does that when it shortens the second version's welds.
pub const replaced_records_key = "{records_key}.replaced"

// The first version began by keeping welds' drafts in :local, and those are still read until one is
// saved in :unsent. Its drafts' places have no `inspection`, which is then 0.
pub const drafts_key = "drafts"

// The name that was last signed, in :local.
pub const inspector_key = "inspector"

// Since the second version, each damaged text has this and then a number for its key.
pub const damaged_prefix = "damaged/"

// The first version had one place for damaged text, which later damage would take.
pub const first_version_damaged_key = "records.unread"
