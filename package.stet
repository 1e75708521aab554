stet 56 sha384:658c0ceddce032c2ec93ad0d6c2df790ca35b82e3f3ce2910de0543e517042ed50e513aa28f6096ac7d51be6bb79e9c1

// The sites that the page may load from or send to. It checks each address against this as it runs (stet doc NEEDS, Pages).
limits site
  may connect to self

  // The practice room's own modules aren't listed, so they can't read or change a song.
  only site/src/app, site/src/callers, site/src/coach, site/src/contents, site/src/controls, site/src/grid, site/src/keyboard, site/src/tags may use site/src/game.stet

  // No view can learn what's being asked, from its score or by checking a copy of the round.
  only site/src/practice may use site/src/round.Round.question, site/src/round.Round.check, site/src/round.Round.new

ui site/
