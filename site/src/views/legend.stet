// The three kinds of sound, each on a button that plays it.
import icons { Icon }
import ../state/player

pub view Legend() {
  <div class="row legend" role="group" aria-label="Hear the sounds">
    <button class="ghost small" on.click={player.demonstrate(:tone(6000))}>
      <Icon name={icons.volume_2}/>"Any figure, even zero, is a tone"
    </button>
    <button class="ghost small" on.click={player.demonstrate(:hiss)}>
      <Icon name={icons.volume_2}/>"A missing month is a hiss"
    </button>
    <button class="ghost small" on.click={player.demonstrate(:tone(6000), has_year_tick: true)}>
      <Icon name={icons.volume_2}/>"January starts with a tick"
    </button>
  </div>
}
