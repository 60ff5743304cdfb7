// The top of the page: the budget's title, and what can be done to the budget as a whole.
import icons { Icon }
import ../state
import ./file_buttons { FileButtons }
import ./settings_dialog { SettingsDialog }
import ./source_dialog { add_source }

pub view Toolbar() {
  var shows_settings = false

  <header>
    <p class="product"><Icon name={icons.mic}/>"Microphone uncertainty budget"</p>
    <div class="tools">
      <button
        class="ghost icon"
        aria-label="Undo"
        data-tip="Undo"
        disabled={not state.history.can_undo()}
        on.click={state.step_back()}
      >
        <Icon name={icons.undo_2}/>
      </button>
      <button
        class="ghost icon"
        aria-label="Redo"
        data-tip="Redo"
        disabled={not state.history.can_redo()}
        on.click={state.step_forward()}
      >
        <Icon name={icons.redo_2}/>
      </button>
      <FileButtons/>
    </div>
    <h1>{state.budget.title}</h1>
    <div class="tools">
      <button on.click={@shows_settings = true}>
        <Icon name={icons.sliders_horizontal}/>"Target and frequencies"
      </button>
      <button class="primary" on.click={add_source()}>
        <Icon name={icons.plus}/>"Add a source"
      </button>
    </div>
  </header>
  if @shows_settings { <SettingsDialog on.close={@shows_settings = false}/> }
}
