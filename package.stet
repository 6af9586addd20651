stet 56 sha384:658c0ceddce032c2ec93ad0d6c2df790ca35b82e3f3ce2910de0543e517042ed50e513aa28f6096ac7d51be6bb79e9c1

// The sites that the page may load from or send to. It checks each address against this as it runs (stet doc NEEDS, Pages).
limits site
  may connect to self
  // The page learns of a secret only through a game, whose claims say what it gives out and when.
  only site/src/game may use site/src/machine.Machine.secret
  only site/src/session may use site/src/machine.invent
  only site/src/checking may use site/src/session.judge_all
  only site/src/machine may use site/src/pairs.stet
  // A saved game changes only by a move.
  only site/src/session may use site/src/saves.change, site/src/saves.drop_outdated_game

ui site/
