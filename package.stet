stet 56 sha384:658c0ceddce032c2ec93ad0d6c2df790ca35b82e3f3ce2910de0543e517042ed50e513aa28f6096ac7d51be6bb79e9c1

// The sites that the page may load from or send to. It checks each address against this as it runs (stet doc NEEDS, Pages).
limits site
  may connect to self

  // Only the page joins a song and the practice room. Neither can use the other, and what they
  // share can use neither.
  only site/src/app, site/src/contents, site/src/help, site/src/song/ may use site/src/song/
  only site/src/app, site/src/contents, site/src/help, site/src/room/ may use site/src/room/

  // Of those, only these can read or change the open song.
  only site/src/app, site/src/contents, site/src/song/callers, site/src/song/coach, site/src/song/controls, site/src/song/grid, site/src/song/keyboard, site/src/song/tags may use site/src/song/game.stet

  // No view can learn what's being asked, from its score or by checking a copy of the round.
  only site/src/room/practice may use site/src/room/round.Round.question, site/src/room/round.Round.check, site/src/room/round.Round.new

ui site/
