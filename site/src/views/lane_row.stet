// One row of the timeline.
import ../rules/lanes { Lane, graph }
import ../rules/numbers { short }
import ../state/document
import ../state/playback
import ../state/selection
import ./timeline { percent }

pub view LaneRow(lane: Lane) {
  <div
    id="lane-{lane.layer.id}-{lane.property?.name else "all"}"
    class="lane tint-{lane.property?.name else "all"}"
    class.selected={lane.layer.id == selection.id}
  >
    <Heading lane={lane}/>
    <div class="track" data-lane={lane.name()}>
      for (start, end) in lane.bars() key start {
        <div class="bar" style.left="{percent(start)}%" style.width="{percent(end - start)}%"></div>
      }
      if lane.property is some(property) {
        <svg viewBox="0 0 {document.length} 100" preserveAspectRatio="none" aria-hidden="true">
          <polyline points={graph(lane.layer.track(property))}/>
        </svg>
      }
      for i, frame in lane.frames() key i {
        <button
          class="plain key"
          aria-label="{lane.name()} keyframe on frame {frame}"
          style.left="{percent(frame)}%"
          on.click={playback.go_to(frame)}
        ></button>
      }
    </div>
  </div>
}

view Heading(lane: Lane) {
  if lane.property is some(property) {
    <div class="property">
      <span>{property.label}</span>
      <span class="value wide-only">
        "{short(lane.layer.shown_at(property, playback.frame), places: 1)}{property.unit}"
      </span>
    </div>
  } else {
    <button
      class="plain layer"
      aria-label="Select {lane.layer.name}"
      on.click={selection.select(lane.layer.id)}
    >
      {lane.layer.name}
    </button>
  }
}
