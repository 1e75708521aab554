// The Icicle Choir: a grid of pitches to fill in by ear.
import icons { Icon }
import widgets/dialog
import widgets/tooltips
import ./contents { Contents }
import ./help { Help }
import ./scenery { Scenery }
import ./room/hat { Chance, Hat }
import ./room/lessons
import ./room/practice
import ./room/room { Room }
import ./room/round
import ./room/streaks
import ./shared/songbook
import ./shared/speaker { Speaker }
import ./shared/synth { Synth }
import ./song/coach { Coach }
import ./song/controls
import ./song/game
import ./song/grid { Grid }
import ./song/hints
import ./song/keyboard
import ./song/progress
import ./song/repeats

with Speaker = Synth {}, Hat = Chance {}

// No part of the page can get a hint without its being counted as help.
claim never uses hints.hint_for except [progress.Progress.take_hint]

// Nor can any part freeze a finished grid again before the player has agreed.
claim before game.refreeze() { dialog.confirm returned true }
claim never uses progress.Progress.refreeze except [game.refreeze]

// Or forget the player's practice.
claim before practice.forget() { dialog.confirm returned true }
claim never uses streaks.Streaks.forget except [practice.forget]

// Only Check records an answer, and only a verdict that the round has given.
claim before streaks.Streaks.record(_, recorded) { round.Round.check returned some(recorded) }

claim never uses streaks.Streaks.record except [practice.check]

type Overlay = songbook | help

var overlay: Overlay? = none

view Page() {
  // The room keeps its keys to itself, but a browser may have let the focus fall out of it.
  <div class="page" on.keydown={if practice.stage is :closed { keyboard.handle(event) }}>
    <Scenery is_dawn={game.is_thawed}/>
    <repeats.BeneathDialogs>
      <div>
        <TopBar/>
        if game.progress_made.was_damaged or practice.learned.was_damaged { <DamageNotice/> }
      </div>
      <main>
        <hgroup>
          <p>"Song {game.song} of {songbook.song_count}"</p>
          <h2>{songbook.title(game.song)}</h2>
        </hgroup>
        <div class="stage"><Grid/></div>
        <Desk/>
      </main>
    </repeats.BeneathDialogs>
    <repeats.Dialogs>
      if @overlay == some(:songbook) { <Contents on.close={@overlay = none}/> }
      if @overlay == some(:help) { <Help on.close={@overlay = none}/> }
      if practice.stage is not :closed {
        <Room song_title={songbook.title(game.song)} song={:song(game.chords_to_practice)}/>
      }
      <dialog.ConfirmDialog/>
    </repeats.Dialogs>
    <tooltips.Tooltips/>
  </div>
}

view TopBar() {
  <header class="top-bar">
    <h1>"The Icicle Choir"</h1>
    <label>
      <input
        type="checkbox"
        role="switch"
        checked={game.is_switch_on}
        on.click={if repeats.is_repeat(event) { event.prevent_default() }}
        on.change={game.set_switch(checked)}
      />
      "Written clues"
    </label>
    <button
      class="ghost"
      aria-label="Practice"
      on.click={practice.show_lessons(:lesson(lessons.for_choir(songbook.choir_of(game.song))))}
    >
      <Icon name={icons.graduation_cap}/><span class="wide-only">"Practice"</span>
    </button>
    <button class="ghost" aria-label="Songbook" on.click={@overlay = :songbook}>
      <Icon name={icons.book_open}/><span class="wide-only">"Songbook"</span>
    </button>
    <button class="ghost" aria-label="How to play" on.click={@overlay = :help}>
      <Icon name={icons.circle_question_mark}/><span class="wide-only">"How to play"</span>
    </button>
  </header>
}

view DamageNotice() {
  fn dismiss() {
    game.dismiss_damage()
    practice.dismiss_damage()
  }

  <div class="alert warning damage">
    <p role="alert">"Some of your saved progress couldn't be read."</p>
    <button class="small" on.click={dismiss()}>"Dismiss"</button>
  </div>
}

view Desk() {
  <div class="desk">
    <Coach/>
    <controls.Notes/>
    <div class="drawer">
      if game.is_thawed {
        <controls.Encore on.browse={@overlay = :songbook}/>
      } else {
        <controls.Modes/>
        <controls.Tools/>
      }
    </div>
  </div>
}
