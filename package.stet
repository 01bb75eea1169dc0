stet 56 sha384:658c0ceddce032c2ec93ad0d6c2df790ca35b82e3f3ce2910de0543e517042ed50e513aa28f6096ac7d51be6bb79e9c1

// The sites that the page may load from or send to. It checks each address against this as it runs (stet doc NEEDS, Pages).
limits site
  may connect to self

  // The dice are secret. No other file may deal a second meadow, or try out a week to see its rolls.
  only site/src/rules/game may use site/src/rules/meadow.Meadow.new
  only site/src/rules/hindsight may use site/src/rules/game.Game.new, site/src/rules/game.Game.send, site/src/rules/game.Game.pour
  only site/src/diary may use site/src/rules/game.Game.replay

ui site/
