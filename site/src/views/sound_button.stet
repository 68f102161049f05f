// The button that turns the sound on and off.
import icons { Icon }
import ../sound/speaker
import ../state/mixer

pub view SoundButton() {
  live is_on = mixer.power == :on

  if speaker.is_unavailable {
    <span role="alert">"There's no sound, since that needs Web Audio and an https address."</span>
  } else {
    <button class={if @is_on { "ghost" } else { "primary" }} on.click={mixer.toggle()}>
      if @is_on {
        <Icon name={icons.volume_2}/>"Mute"
      } else {
        <Icon name={icons.volume_x}/>"Turn sound on"
      }
    </button>
  }
}
