// An uncertainty budget for a microphone's calibration.
import extra/undo
import widgets/dialog
import widgets/shortcuts { Command }
import widgets/tabs
import widgets/toasts
import widgets/tooltips
import ./rescue
import ./rules/budget
import ./selection
import ./state
import ./views/budget_table { BudgetTable, FewDegrees }
import ./views/correlation_list { CorrelationList }
import ./views/notices { Notices }
import ./views/report { Report }
import ./views/source_dialog { SourceDialog, add_source }
import ./views/source_list { SourceList }
import ./views/spectrum { Spectrum }
import ./views/toolbar { Toolbar }
import ./views/what_if { WhatIf }
import ./wording

// Nothing is saved but a change that was accepted, or a step through the history of those. So one
// that's refused is neither saved nor offered by Undo, whichever handler asked for it. Something
// may also be erased, if the person has agreed to that.
claim before Storage.set(_, _, value) {
  budget.revise returned _
    or undo.History.undo returned true
    or undo.History.redo returned true
    or (value is none and dialog.confirm returned true)
}

claim before undo.History.record(_, _) { budget.revise returned _ }

claim never uses Storage.set except [
  state.save_step,
  state.step_back,
  state.step_forward,
  rescue.set_aside,
  rescue.erase,
]

type Shortcut = undo | redo

const commands = [
  Command { id: Shortcut.undo, label: "Undo", keys: "mod+z" },
  Command { id: Shortcut.redo, label: "Redo", keys: "mod+shift+z" },
]

view Page() {
  var keys = shortcuts.Listener()

  <main
    class="page"
    on.keydown={match @keys.press(event, commands) else return {
      :undo => state.step_back()
      :redo => state.step_forward()
    }}
  >
    <Toolbar/>
    <Notices/>
    if state.budget.sources.is_empty() { <Welcome/> } else { <Views/> }
    <SourceDialog/>
    <dialog.ConfirmDialog/>
    <toasts.ToastList/>
    <tooltips.Tooltips/>
  </main>
}

view Welcome() {
  <section class="panel welcome">
    <h2>"How far could this calibration be off?"</h2>
    <p class="muted">
      "List each thing that you're unsure of, such as the reference microphone, the temperature or the scatter in repeated readings. "
      "They're combined at each frequency, to show which one is worth reducing."
    </p>
    <button on.click={add_source()}>"Add the first source"</button>
  </section>
}

table Mode  | label: Str {
  workbench | "Workbench"
  report    | "Report"
}

view Views() {
  var mode = Mode.workbench

  <tabs.Tabs
    id="modes"
    class="modes"
    aria-label="View"
    items={Mode.all}
    selected={@mode}
    on.select={@mode = value}
  >
    view label(each) { {each.label} }
  </tabs.Tabs>
  <tabs.Panel id="modes" class="panels">
    match @mode {
      :workbench => <Workbench/>
      :report => <Report/>
    }
  </tabs.Panel>
}

view Workbench() {
  <Spectrum/>
  <tabs.Panel id="frequencies" class="pair">
    <section class="panel budget">
      <h2>"Budget at {wording.hertz(selection.current.frequency)}"</h2>
      <BudgetTable combination={selection.current}/>
      <FewDegrees combination={selection.current}/>
    </section>
    <WhatIf/>
  </tabs.Panel>
  <div class="pair">
    <SourceList/>
    <CorrelationList/>
  </div>
}
