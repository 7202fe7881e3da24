import ../rules/scene { stage_height, stage_width }
import ../state/playback
import ../state/selection
import ./artwork { Artwork }
import ./onion_skin { Ghosts, Trail }

const margin = 24.0
const view_width = stage_width + 2.0 * margin
const view_height = stage_height + 2.0 * margin

pub view Stage() {
  <div class="stage">
    <svg
      id="stage"
      role="img"
      tabindex="-1"
      aria-label="Stage"
      viewBox="{-margin} {-margin} {view_width} {view_height}"
    >
      <svg width={stage_width} height={stage_height}>
        <rect width={stage_width} height={stage_height} fill="#f3f2f9"/>
        <Artwork parent={none} frame={playback.frame}/>
      </svg>
      if playback.shows_ghosts {
        <Ghosts/>
        if selection.id is some(id) { <Trail id={id}/> }
      }
    </svg>
  </div>
}
