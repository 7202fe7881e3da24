// Changes to the outline of layers.
import widgets/toasts
import ../rules/layer { Id, Kind }
import ../rules/new_layers
import ../rules/parent_notice { parent_notice }
import ../rules/regroup
import ../rules/scene { Place, Scene }
import ./document
import ./playback
import ./selection

// This is the keyboard's way to draw.
pub fn add(kind: Kind) {
  is_added = document.change(
    scene => selection.select(
      new_layers.add_centered(edit scene, kind, selection.layer, playback.frame)
    )
  )
  if is_added and kind == :text { Window.focus("words") }
}

pub fn move(id: Id, place: Place) {
  playback.pause()
  before = copy document.scene
  if not document.change(scene => regroup.reparent(edit scene, id, place, playback.frame)) {
    return
  }

  selection.select(id)
  if place.parent != before.parent(id) { report_new_parent(before, id) }
}

// The arrow keys choose each parent that they pass, so each choice starts from the same scene.
pub fn try_parent(id: Id, parent: Id?) {
  playback.pause()
  before = copy document.before_trial
  is_back = parent == before.parent(id)
  is_made = document.try_out(scene => if not is_back {
    regroup.reparent(edit scene, id, before.nearest_place(id, parent), playback.frame)
  })

  if not is_made { return }
  selection.select(id)
  if is_back {
    toasts.show("{before.layer(id)?.name else return} is back as it was.")
  } else {
    report_new_parent(before, id)
  }
}

fn report_new_parent(before: Scene, id: Id) {
  toasts.show(parent_notice(before, document.scene, id, playback.frame) else return)
}

pub fn rename(id: Id, name: Str) {
  if not name.is_blank() { document.change_layer(id, layer => layer.name = name.trim()) }
}

pub fn group() {
  id = selection.id else return
  document.change(scene => selection.select(regroup.group(edit scene, id, playback.frame)))
}

pub fn ungroup() {
  id = selection.id else return
  first_child = document.scene.children(id).first()?.id
  if document.change(scene => regroup.ungroup(edit scene, id, playback.frame)) {
    selection.select(first_child)
  }
}

pub fn duplicate() {
  id = selection.id else return
  document.change(scene => selection.select(scene.duplicate(id)))
}

pub fn delete() {
  id = selection.id else return
  document.change(scene => scene.remove(id))
}
