// An uncertainty budget for a microphone's calibration.
import widgets/shortcuts { Command }
import widgets/tabs
import widgets/toasts
import widgets/tooltips
import ./state
import ./views/budget_table { BudgetTable }
import ./views/correlation_list { CorrelationList }
import ./views/source_dialog { SourceDialog }
import ./views/source_list { SourceList }
import ./views/spectrum { Spectrum }
import ./views/toolbar { Toolbar }
import ./views/what_if { WhatIf }
import ./wording

type Shortcut = undo | redo

const commands = [
  Command { id: Shortcut.undo, label: "Undo", keys: "mod+z" },
  Command { id: Shortcut.redo, label: "Redo", keys: "mod+shift+z" },
]

view Page() {
  var keys = shortcuts.Listener()

  <main
    class="page"
    on.keydown={match @keys.press(event, commands) else return {
      :undo => state.step_back()
      :redo => state.step_forward()
    }}
  >
    <Toolbar/>
    if state.is_unreadable {
      <p class="alert warning">
        "The budget saved in this browser couldn't be read, so this is the example."
      </p>
    }
    <Workbench/>
    <SourceDialog/>
    <toasts.ToastList/>
    <tooltips.Tooltips/>
  </main>
}

view Workbench() {
  <Spectrum/>
  <tabs.Panel id="frequencies" class="pair">
    <section class="panel budget">
      <h2>"Budget at {wording.hertz(state.current.frequency)}"</h2>
      <BudgetTable combination={state.current}/>
    </section>
    <WhatIf/>
  </tabs.Panel>
  <div class="pair">
    <SourceList/>
    <CorrelationList/>
  </div>
}
