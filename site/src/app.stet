// The Icicle Choir: a grid of pitches to fill in by ear.
import widgets/tooltips
import ./controls
import ./game
import ./grid { Grid }
import ./scenery { Scenery }
import ./songbook
import ./speaker { Speaker }
import ./synth { Synth }

with Speaker = Synth {}

view Page() {
  <div class="page dark">
    <Scenery is_dawn={game.is_thawed}/>
    <header>
      <h1>"The Icicle Choir"</h1>
      <label>
        <input
          type="checkbox"
          role="switch"
          checked={game.shows_written}
          on.change={game.show_written(checked)}
        />
        "Written clues"
      </label>
    </header>
    <main>
      <div class="stage"><Grid/></div>
      <hgroup>
        <p>"Song {game.song} of {songbook.song_count}"</p>
        <h2>{songbook.title(game.song)}</h2>
      </hgroup>
      <div class="desk">
        <controls.Notes/>
        if game.is_thawed {
          <controls.Encore/>
        } else {
          <controls.Modes/>
          <controls.Tools/>
        }
      </div>
    </main>
    <tooltips.Tooltips/>
  </div>
}
