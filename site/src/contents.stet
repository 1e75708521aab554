// The songbook's list of songs, with how far the player has come in each.
import icons { Icon }
import widgets/dialog
import ./room/lessons
import ./room/practice
import ./shared/songbook { Choir, Song }
import ./shared/title_bar { TitleBar }
import ./song/game
import ./song/progress { Standing }

pub view Contents(on.close) {
  live by_ear = game.progress_made.awards.count((_, award) => award == :by_ear)

  <dialog.Dialog class="contents" aria-label="Songbook" on.close={on.close()}>
    <TitleBar on.close={on.close()}>
      <hgroup>
        <h2>"Songbook"</h2>
        <p id="tally">
          "{game.progress_made.awards.size} of {songbook.song_count} thawed, {@by_ear} by ear"
        </p>
      </hgroup>
    </TitleBar>
    for choir in Choir.all {
      lesson = lessons.for_choir(choir)
      <h3>
        {choir.label}<small>"{choir.rows} chords of {choir.columns} notes"</small>
        <small class="practiced">
          <Icon name={icons.graduation_cap}/><span class="sr-only">"{lesson.label}: "</span>
          <span class="known">{practice.learned.tally(:lesson(lesson))}</span>
        </small>
      </h3>
      <ul>
        for song in songbook.songs_for(choir) {
          <Entry
            song={song}
            on.choose={
              game.open(song)
              on.close()
            }
          />
        }
      </ul>
    }
    <p class="muted">
      "A song earns its star when it's thawed by ear, with no written clues or hints."
    </p>
  </dialog.Dialog>
}

table icon_for(standing: Standing) -> icons.Drawing {
  :frozen => icons.snowflake
  :begun  => icons.pencil
  :thawed => icons.droplet
  :by_ear => icons.star
}

view Entry(song: Song, on.choose) {
  live standing = game.progress_made.standing(song)

  <li>
    <button
      id="song-{song}"
      class="plain song-{@standing.name}"
      aria-label="{song}. {songbook.title(song)}, {@standing.label}"
      aria-current={if game.song == song { "true" }}
      autofocus={game.song == song}
      on.click={on.choose()}
    >
      <small>{song}</small>
      <span>{songbook.title(song)}</span>
      <Icon name={icon_for(@standing)}/>
    </button>
  </li>
}
