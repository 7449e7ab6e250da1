import messages
import ./rules/beam { Beam, Piece }
import ./rules/fixtures { friday, good_weld, stiffener }
import ./rules/losses { losses_of }

with Intl = messages.English {}

test "each loss has a sentence that gives what's here, and then what's in the file" {
  var here = Beam(Piece { mark: "P-1", project: "", section: "IPE 600", length: 6000 })
  for number in 1..=2 {
    _ = here.add_joint(Setup { ..stiffener, plan: Plan { methods: [:visual], wait: 1 } })
    here.change_joint(number, :weld(good_weld(day: number)), friday)
  }

  var file = Beam(Piece { mark: "p-1", project: "Pier", section: "", length: 6500 })
  plates = Plates { first: 12.0, second: 20.5 }
  _ = file.add_joint(Setup { detail: :lifting_lug, distance: 2500, plates })
  expect update_text(losses_of(here, file), [2]).split_text("\n\n").list() == [
    "The file's details, joints and welds replace the ones here. Every result is kept. What's half entered for J2 will be lost. Check all 11 changes below.",
    "The mark would change from “P-1” to “p-1”.",
    "The project would change from none to “Pier”.",
    "The section would change from “IPE 600” to none.",
    "The length would change from 6,000 mm to 6,500 mm.",
    "J1's kind would change from Stiffener to Lifting lug.",
    "J1's place would change from 3,000 mm to 2,500 mm from the left end.",
    "J1's plates would change from 12 + 20 mm to 12 + 20.5 mm.",
    "J1's plan would ask for less. Here: Visual, with a wait of 1 day. In the file: none.",
    "J1's weld of Jan 1, 2027 would go.",
    "J2 would go.",
    "J2's weld of Jan 2, 2027 would go.",
  ]
}
