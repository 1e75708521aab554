// The Icicle Choir: a grid of pitches to fill in by ear.
import icons { Icon }
import widgets/tooltips
import ./coach { Coach }
import ./contents { Contents }
import ./controls
import ./game
import ./grid { Grid }
import ./keyboard
import ./scenery { Scenery }
import ./songbook
import ./speaker { Speaker }
import ./synth { Synth }

with Speaker = Synth {}

var shows_songbook = false

view Page() {
  <div class="page" on.keydown={keyboard.handle(event)}>
    <Scenery is_dawn={game.is_thawed}/>
    <header>
      <h1>"The Icicle Choir"</h1>
      <label>
        <input
          type="checkbox"
          role="switch"
          checked={game.shows_written}
          on.change={game.show_written(checked)}
        />
        "Written clues"
      </label>
      <button class="ghost" aria-label="Songbook" on.click={@shows_songbook = true}>
        <Icon name={icons.book_open}/><span class="wide-only">"Songbook"</span>
      </button>
    </header>
    <main>
      <div class="stage"><Grid/></div>
      <hgroup>
        <p>"Song {game.song} of {songbook.song_count}"</p>
        <h2>{songbook.title(game.song)}</h2>
      </hgroup>
      <div class="desk">
        <Coach/>
        <controls.Notes/>
        if game.is_thawed {
          <controls.Encore on.browse={@shows_songbook = true}/>
        } else {
          <controls.Modes/>
          <controls.Tools/>
        }
      </div>
    </main>
    if @shows_songbook { <Contents on.close={@shows_songbook = false}/> }
    <tooltips.Tooltips/>
  </div>
}
