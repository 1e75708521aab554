// Where scores go to be heard. The page has a synthesizer here, and tests listen in its place.
import ./score { Score }

pub port Speaker {
  // Plays a score over whatever is sounding.
  play(score: Score)

  // Fades out all that's sounding, and drops all that's still to come.
  hush()
}
