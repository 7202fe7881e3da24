// Starting over, and scenes as files.
import browser
import codec
import json
import sha256
import storage
import widgets/dialog
import widgets/toasts
import ../rules/scene { Scene, too_deep }
import ./document
import ./playback
import ./selection

// The scene as it was when last started, opened or saved as a file. A digest leaves the browser's
// few megabytes to the scene itself.
live kept_digest = storage.slot<Text>("kept scene", digest(document.first_scene()), area: :unsent)

// Center is left out, so that a digest from before there were origins still matches its scene.
fn digest(scene: Scene) -> Text {
  codec.hex(sha256.sha256(json.encode(scene).replace(`,"origin":"center"`, "")))
}

pub action start_from(next: Scene) {
  queue if running

  if digest(document.scene) != @kept_digest.value {
    is_sure = await dialog.confirm(
      "Replace this scene?",
      detail: "It has changes that aren't saved in a file.",
      accept: "Replace",
      decline: "Cancel",
      is_destructive: true,
    )
    if not is_sure { return }
  }

  replace_with(next)
}

fn replace_with(next: Scene) {
  previous = copy document.scene
  document.replace_scene(next)
  @kept_digest.set(digest(document.scene))
  selection.select(selection.star_of(next))
  playback.go_to(if next.layers.is_empty() { 0 } else { playback.opening_frame })
  if previous != next {
    toasts.show(
      "To get your previous scene back, press Undo before you leave. An edit in another tab ends Undo."
    )
  }
}

pub fn download() {
  Files.download(File([json.encode(document.scene)], "motion.json"))
  @kept_digest.set(digest(document.scene))
}

pub action open(file: File) {
  queue if running

  text = await Files.read_text(file) else ""
  match json.try_decode<Scene>(text) {
    none => toasts.show("That file isn't a scene that this page can open.", kind: :error)
    some(scene) if scene.is_too_deep() =>
      toasts.show("That file can't be opened. {too_deep.reason}", kind: :error)
    some(scene) => start_from(scene)
  }
}
