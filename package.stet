stet 56 sha384:658c0ceddce032c2ec93ad0d6c2df790ca35b82e3f3ce2910de0543e517042ed50e513aa28f6096ac7d51be6bb79e9c1

// The sites that the page may load from or send to. It checks each address against this as it runs (stet doc NEEDS, Pages).
limits site
  may connect to self

  // Reading back goes by what has been watched, and so has no use for the true air or the true lag.
  only site/src/state/truth, site/src/rules/score may use site/src/rules/round.Round.secret
  only site/src/views/debrief, site/src/views/map may use site/src/state/truth.stet

  // Plain rounding would show a glider that's still flying as "0 m".
  only site/src/rules/ may use site/src/rules/point.in_meters

  // The sketch mustn't change under a drag, and these two see to that.
  only site/src/state/actions, site/src/state/hand may use site/src/state/guesses.set_columns, site/src/state/guesses.erase_column, site/src/state/guesses.undo_sketch, site/src/state/guesses.redo_sketch

ui site/
