// Starting another budget, opening one, and downloading this one.
import browser
import icons { Icon }
import uploads
import widgets/dialog
import widgets/menus
import widgets/toasts
import ../documents
import ../example
import ../rules/budget { Budget }
import ../state
import ../wording { Mark }

// Undo brings a replaced budget back, but not after a reload, so someone's own work gets a
// question.
fn offer(next: Budget) {
  is_own_work = state.budget != example.half_inch() and state.budget != example.empty()
  if is_own_work {
    detail =
      "The page keeps one budget at a time. To keep “{state.budget.title}”, download it first."
    if not await dialog.confirm("Replace this budget?", detail, accept: "Replace") { return }
  }

  state.open(next)
}

action start_from(next: Budget) {
  skip if running

  await offer(next)
}

action open_file(file: File) {
  queue if running

  text = await Files.read_text(file) else ""
  opened = documents.read_budget(text) catch unusable {
    toasts.show("That file wasn't opened. {unusable.reason}", kind: :error, duration: 15s)
    return
  }

  await offer(opened)
}

fn download(text: Str, extension: Str) {
  Files.download(File([text], documents.file_name(state.budget.title, extension)))
}

fn download_tables(mark: Mark) {
  download(documents.write_tables(state.budget, state.combinations, mark), "csv")
}

pub view FileButtons() {
  <menus.Menu class="ghost">
    view label() { <Icon name={icons.file_plus}/> "New" }
    <menus.MenuItem on.click={start_from(example.empty())}>"An empty budget"</menus.MenuItem>
    <menus.MenuItem on.click={start_from(example.half_inch())}>"The example"</menus.MenuItem>
  </menus.Menu>
  <uploads.FileButton
    class="ghost"
    accept=".json"
    multiple={false}
    on.files={for file in value { open_file(file) }}
  >
    <Icon name={icons.folder_open}/>"Open"
  </uploads.FileButton>
  <menus.Menu class="ghost">
    view label() { <Icon name={icons.download}/> "Download" }
    <menus.MenuItem on.click={download(documents.write_budget(state.budget), "json")}>
      "The budget, to open later"
    </menus.MenuItem>
    <menus.MenuItem on.click={download_tables(:point)}>
      "The tables, for a spreadsheet"
    </menus.MenuItem>
    <menus.MenuItem on.click={download_tables(:comma)}>
      "The tables, for a Danish spreadsheet"
    </menus.MenuItem>
  </menus.Menu>
}
