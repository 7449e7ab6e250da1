// Says that some records couldn't be read, for as long as their text is kept.
import widgets/dialog
import ../damaged_texts
import ../record_store
import ../warnings { warn }

pub view DamageWarning() {
  if not damaged_texts.all.is_empty() {
    <div class="alert danger damage" role="alert">
      <div class="stack">
        <p>
          <b>"Some records couldn't be read"</b>
          " They're damaged, or break the rules, so they aren't shown. Their text is kept until you discard it."
          if record_store.has_stand_ins { " These are the samples instead." }
        </p>
        <ul class="stack">
          for index, text in damaged_texts.all key index {
            <DamagedText number={index + 1} text={text}/>
          }
        </ul>
      </div>
    </div>
  }
}

view DamagedText(number: Int, text: Str) {
  <li class="row">
    <span>"Damaged text {number}"</span>
    <button
      class="small"
      aria-label="Download damaged text {number}"
      on.click={download(number, text)}
    >
      "Download"
    </button>
    <button
      class="small"
      aria-label="Discard damaged text {number}"
      on.click={ask_to_discard(number, text)}
    >
      "Discard"
    </button>
  </li>
}

fn download(number: Int, text: Str) {
  Files.download(Files.from_bytes("damaged-weld-records-{number}.txt", "text/plain", text))
}

action ask_to_discard(number: Int, text: Text) {
  skip if running

  if await dialog.confirm(
    "Discard damaged text {number}?",
    detail: "The records that couldn't be read go with it, so download it first. This can't be undone.",
    accept: "Discard for good",
    is_destructive: true,
  ) {
    damaged_texts.discard(text) catch refusal { warn(refusal) }
  }
}
