import icons { Icon }
import extra/tree_view
import extra/tree_view/movable
import extra/viewers/trees
import ../rules/layer { Id, Kind, Layer }
import ../rules/scene { Place, Scene }
import ../state/arranging
import ../state/document
import ../state/selection
import ./command_button { CommandButton }

pub view LayerTree() {
  live outline = outline_of(document.scene)
  live selected = selection.id.map(id => "{id}")
  live tree = tree_view.tree(
    @outline,
    selected: @selected,
    selects_branches: true,
    on.select: selection.select(id_in(value)),
  )

  <section class="layers" aria-label="Layers">
    <header>
      <h2>"Layers"</h2>
      <CommandButton command={:group} icon={icons.group}/>
      <CommandButton command={:ungroup} icon={icons.ungroup}/>
      <CommandButton command={:duplicate} icon={icons.copy_plus}/>
      <CommandButton command={:delete_layer} icon={icons.trash}/>
    </header>
    if document.scene.layers.is_empty() {
      <p class="hint">"The boxes and labels that you draw are listed here."</p>
    } else {
      // A click hands the focus on, or the tree would keep Space and the letters from the
      // shortcuts.
      <movable.Movable
        class="tree"
        tree={@tree}
        label="Layer tree"
        into_leaves
        on.move={move(value)}
        on.click={Window.focus("stage")}
      >
        view text(row) {
          layer = document.scene.layer(id_in(row.id) else return) else return
          <span class="kind"><Icon name={icon_for(layer.kind)}/></span>
          <span class="name">{row.label}</span>
          if layer.is_animated() { <span class="animated"></span> }
        }
      </movable.Movable>
      <p class="hint">"Drag a layer onto another to nest it."</p>
    }
  </section>
}

table icon_for(kind: Kind) -> icons.Drawing {
  :box   => icons.square
  :text  => icons.case_sensitive
  :group => icons.square_dashed
}

// The branches that lead to animated layers begin open.
fn outline_of(scene: Scene) -> trees.Tree {
  open =
    scene.layers.filter(it => it.is_animated()).flat_map(it => scene.lineage(scene.parent(it.id)))
  trees.from_records(
    scene.layers,
    layer => trees.Item { id: "{layer.id}", label: layer.name, starts_open: open.has(layer.id) },
    layer => scene.parent(layer.id).map(id => "{id}"),
  )
}

fn id_in(text: Str?) -> Id? { Id.of(try text?.to_int()) }

fn move(moved: movable.Move) {
  id = id_in(moved.id) else return
  arranging.move(id, Place { parent: id_in(moved.parent), before: id_in(moved.before) })
}
