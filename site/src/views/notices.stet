// The warnings at the top of the page.
import browser
import widgets/dialog
import ../dropout_warning
import ../rescue
import ../rules/dropout { Dropout }
import ../unsaved_warning
import ../wording

pub view Notices() {
  if unsaved_warning.is_due {
    <p class="alert danger unsaved" role="alert">
      "This budget isn't saved in this browser. Download it, or a reload will lose your changes."
    </p>
  }
  if rescue.is_standing_in {
    <p class="alert warning">
      "The budget saved in this browser couldn't be read, so this is the example."
    </p>
  }
  if not rescue.unread_texts.is_empty() {
    <div class="stack">
      for text in rescue.unread_texts { <Unread text={text}/> }
    </div>
  }
  if not dropout_warning.dropouts.is_empty() { <Dropouts/> }
}

action discard(text: Text) {
  skip if running

  detail = "This can't be undone. To keep a copy, download it first."
  if await dialog.confirm(
    "Discard the budget that couldn't be read?",
    detail,
    accept: "Discard",
    is_destructive: true,
  ) {
    rescue.discard(text)
  }
}

view Unread(text: Str) {
  <div class="alert notice unread">
    <span>"This browser still holds a budget that couldn't be read."</span>
    <button class="small" on.click={Files.download(File([text], "Unreadable budget.json"))}>
      "Download it"
    </button>
    <button class="small" on.click={discard(text)}>"Discard it"</button>
  </div>
}

// Sources that drop out at the same frequencies share a sentence.
fn sentences(dropouts: [Dropout]) -> List<Text> {
  var groups = Map<Text, List<Text>>()
  for each in dropouts {
    places = wording.listed(each.frequencies.map(it => wording.hertz(it)))
    groups.get_or_insert(places, []).push(each.source.name)
  }

  groups.map((places, names) => {
    "{wording.listed(names)} {if names.size == 1 { "isn't" } else { "aren't" }} counted at {places}."
  })
}

view Dropouts() {
  <div class="alert warning notice dropouts" role="alert">
    <div>
      <b>"The figures may be too low at frequencies that you added."</b>
      <ul>
        for sentence in sentences(dropout_warning.dropouts) { <li>{sentence}</li> }
      </ul>
      "If a source applies there too, edit its ranges."
    </div>
    <button class="small" on.click={dropout_warning.dismiss()}>"Dismiss"</button>
  </div>
}
