// The bar of things that the viewer can do.
import icons { Icon }
import ../play

pub view Controls() {
  <div class="controls row">
    <button on.click={play.scatter()}><Icon name={icons.wheat}/>"Scatter seed"</button>
  </div>
}
