// The panel below the stage.
import ./timeline { Timeline }
import ./transport { Transport }

pub view Dock() {
  <section class="dock" aria-label="Timing">
    <header><Transport/></header>
    <Timeline/>
  </section>
}
