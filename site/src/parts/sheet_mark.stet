import browser

// While this is drawn, every printed sheet has the beam's mark and its own number. style.css puts
// them in the sheet's margin, which can take words only from a property of the root.
pub view SheetMark(mark: Str) {
  task name_beam {
    restart on mark

    document.document_element.style.set_property("--sheet-mark", "\"Beam {CSS.escape(mark)}\"")
  }

  <span class="sheet-mark" hidden></span>
}
