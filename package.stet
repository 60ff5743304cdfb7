stet 56 sha384:658c0ceddce032c2ec93ad0d6c2df790ca35b82e3f3ce2910de0543e517042ed50e513aa28f6096ac7d51be6bb79e9c1

// The sites that the page may load from or send to. It checks each address against this as it runs (stet doc NEEDS, Pages).
limits site
  may connect to self

  // A trial cut stays in the chart and its panel, so it can't reach a table, the report or a file.
  only site/src/views/curves, site/src/views/spectrum, site/src/views/what_if may use site/src/trial.stet
  only site/src/app may use site/src/views/spectrum.stet, site/src/views/what_if.stet
  only site/src/views/what_if may use site/src/views/curves.stet

  // Nor can the code that sees it change the budget, or save anything.
  only site/src/views/correlation_dialog, site/src/views/settings_dialog, site/src/views/source_dialog, site/src/views/source_list may use site/src/state.change
  only site/src/rescue, site/src/views/file_buttons may use site/src/state.open
  only site/src/rescue may use site/src/state.read_again
  only site/src/views/file_buttons, site/src/views/notices may use Files.download
  only site/src/views/notices may use site/src/rescue.discard
  only site/src/app, site/src/views/toolbar may use site/src/state.step_back, site/src/state.step_forward
  only site/src/state may use site/src/rescue.follow, site/src/rescue.keep_displaced
  only site/src/rescue, site/src/state may use Storage except Storage.get
  only site/src/rescue, site/src/state, site/src/unsaved_warning may use Storage.get

ui site/
