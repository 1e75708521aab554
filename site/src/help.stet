// How to play.
import icons { Icon }
import widgets/dialog
import widgets/shortcuts
import ./room/room_keys
import ./shared/icicle { Icicle }
import ./shared/pictures { BellPicture, BirdPicture }
import ./shared/playback
import ./shared/scale { Step }
import ./shared/score
import ./shared/title_bar { TitleBar }
import ./song/keyboard

pub view Help(on.close) {
  <dialog.Dialog class="help" aria-label="How to play" on.close={on.close()}>
    <TitleBar on.close={on.close()}>
      <hgroup>
        <h2>"How to play"</h2>
        <p>"Give every icicle its note, and the choir thaws into a tune."</p>
      </hgroup>
    </TitleBar>
    <Lessons/>
    <details>
      <summary>"Keys"</summary>
      <shortcuts.Sheet class="keys" commands={keyboard.commands}/>
    </details>
    <details>
      <summary>"Keys in the practice room"</summary>
      <shortcuts.Sheet class="keys" commands={room_keys.commands}/>
      <p class="muted">
        "Each question begins on Check and then moves to Next, so Enter does both."
      </p>
    </details>
  </dialog.Dialog>
}

view Lessons() {
  <div class="lessons">
    <figure><BellPicture/></figure>
    <p>
      <b>"A bell rings its row's chord. "</b>
      "The row uses exactly those notes, once each, but the bell doesn't say in what order."
    </p>
    <figure><BirdPicture/></figure>
    <div>
      <p>
        <b>"A bird whistles its column, from the top down. "</b>
        "Each whistle says if the next icicle is higher, lower or the same, but never by how much."
      </p>
      <div class="row" role="group" aria-label="Sample whistles">
        for step in Step.all {
          <button class="small" on.click={playback.perform(score.sample_whistle(step))}>
            <Icon name={icons.volume_2}/>{step.name}
          </button>
        }
      </div>
    </div>
    <figure><Icicle note={:mi} has_scarf={true}/></figure>
    <p>
      <b>"An icicle in a scarf is already in tune. "</b>
      "From there, the clues lead to just one answer, and you never need to guess."
    </p>
    <figure><Icon name={icons.ear}/></figure>
    <p>
      <b>"Try things out. "</b>
      "Choose Listen to test notes against a chord. An ear plays your own row or column, to compare with its clue."
    </p>
    <figure><Icon name={icons.pencil}/></figure>
    <p>
      <b>"Keep notes. "</b>
      "Pencil in what an icicle might be, and press the dashed tags to jot down what you hear. "
      "If you're stuck or have no sound, turn on Written clues."
    </p>
    <figure><Icon name={icons.graduation_cap}/></figure>
    <p>
      <b>"Train your ear. "</b>
      "Practice plays you notes, whistles or chords to name, ten at a time, and asks most about the ones that you don't know yet. "
      "Three right answers running make a sound known. It never costs a star. "
      "After Check, a tick marks a right pick, a cross a wrong one, and a ring what you missed."
    </p>
    <figure><Icon name={icons.music}/></figure>
    <p>
      <b>"Go back over a song. "</b>
      "Once a song has thawed, choose This song's chords in Practice, to be asked about just those."
    </p>
  </div>
}
