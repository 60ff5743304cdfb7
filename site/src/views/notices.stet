// The warnings at the top of the page.
import ../rules/dropout { Dropout }
import ../state
import ../wording

pub view Notices() {
  if state.is_unreadable {
    <p class="alert warning">
      "The budget saved in this browser couldn't be read, so this is the example."
    </p>
  }
  if not state.dropouts.is_empty() { <Dropouts/> }
}

// Sources that drop out at the same frequencies share a sentence.
fn sentences(dropouts: [Dropout]) -> List<Text> {
  var groups = Map<Text, List<Text>>()
  for each in dropouts {
    places = wording.listed(each.frequencies.map(it => wording.hertz(it)))
    groups.get_or_insert(places, []).push(each.source.name)
  }

  groups.map((places, names) => {
    "{wording.listed(names)} {if names.size == 1 { "isn't" } else { "aren't" }} counted at {places}."
  })
}

view Dropouts() {
  <div class="alert warning notice dropouts" role="alert">
    <div>
      <b>"The figures may be too low at frequencies that you added."</b>
      <ul>
        for sentence in sentences(state.dropouts) { <li>{sentence}</li> }
      </ul>
      "If a source applies there too, edit its ranges."
    </div>
    <button class="small" on.click={state.dismiss_dropouts()}>"Dismiss"</button>
  </div>
}
