// Starting over, and scenes as files.
import browser
import json
import widgets/toasts
import ../rules/scene { Scene }
import ./document
import ./playback
import ./selection

// It's an ordinary change, so Undo brings the previous scene back.
pub fn start_from(next: Scene) {
  previous = copy document.scene
  document.change(scene => scene = next)
  selection.select(selection.star_of(next))
  playback.go_to(if next.layers.is_empty() { 0 } else { playback.opening_frame })
  if previous != next {
    toasts.show("To get your previous scene back, press Undo before you leave.")
  }
}

pub fn download() {
  Files.download(File([json.encode(document.scene)], "motion.json"))
}

pub action open(file: File) {
  queue if running

  text = await Files.read_text(file) else ""
  if json.try_decode<Scene>(text) is some(scene) {
    start_from(scene)
  } else {
    toasts.show("That file isn't a scene that this page can open.", kind: :error)
  }
}
