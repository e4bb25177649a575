// The bar of things that the viewer can do.
import icons { Icon }
import ../play

pub view Controls() {
  <div class="controls row">
    <button on.click={play.scatter()}><Icon name={icons.wheat}/>"Scatter seed"</button>
    <button disabled={not play.world.can_send_hawk()} on.click={play.send_hawk()}>
      <Icon name={icons.feather}/>"Send a hawk"
    </button>
  </div>
}
