import icons { Icon }
import ./caller { Caller }
import ./speaker

// Plays a caller, or stops it if it's playing.
pub view PlayButton(caller: Caller, on.play) {
  live is_playing = speaker.is_playing(caller.id)

  <button
    type="button"
    class="icon play"
    aria-label={if @is_playing { "Stop {caller.name}" } else { "Play {caller.name}" }}
    on.click={
      if @is_playing {
        speaker.stop()
      } else {
        speaker.play(caller, caller.id)
        on.play()
      }
    }
  >
    <Icon name={if @is_playing { icons.square } else { icons.play }}/>
  </button>
}
