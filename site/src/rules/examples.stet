// Scenes to start from.
import colors { Color }
import ./curve { Preset }
import ./layer { FontSize, Id, Layer, Look, Radius, Side, hex }
import ./move { Amount, Frame }
import ./scene { Place, Scene }
import ./stagger { Stagger }
import ./track { Track }

pub table Example | label: Str {
  dialog          | "Invite dialog"
  sheet           | "Action sheet, ready to stagger"
}

pub fn Example.scene(self) -> Scene {
  var scene = Scene()
  {
    add_app(edit scene)
    match self {
      :dialog => add_dialog(edit scene)
      :sheet => add_sheet(edit scene)
    }
  } catch _ {
    panic("an example is a valid scene")
  }

  scene
}

const white: Color = hex(0xffffff)
const paper: Color = hex(0xf3f2f9)
const ink: Color = hex(0x1c1b29)
const gray: Color = hex(0x6b6a80)
const violet: Color = hex(0x5b4bdb)

table Person | full_name: Str   | access: Str | color: Color {
  mara       | "Mara Lindqvist" | "Owner"     | hex(0xd9481f)
  theo       | "Theo Okafor"    | "Can edit"  | hex(0x0d8564)
  june       | "June Park"      | "Can edit"  | hex(0x2670d8)
  ravi       | "Ravi Menon"     | "Can view"  | hex(0xc2368f)
}

fn add_app(edit scene: Scene) {
  app = Place { parent: scene.add(box("App", 0.0, 0.0, 800, 500, paper)) }
  scene.add(box("Top bar", 0.0, 0.0, 800, 56, white), app)
  scene.add(label("Brand", "Fieldnotes", 32.0, 16.0, 160, size: 18, is_bold: true), app)
  tints: List<u32> = [0xffd9c7, 0xd9d4ff, 0xc6ecdf, 0xcfe3ff, 0xffe9b0, 0xffd3ec]
  for i, tint in tints {
    (x, y) = (F64(32 + i % 3 * 252), F64(88 + i / 3 * 200))
    scene.add(box("Card {i + 1}", x, y, 232, 180, hex(tint), radius: 14), app)
  }

  backdrop = box("Backdrop", 0.0, 0.0, 800, 500, hex(0x151233))
  scene.add(Layer { ..backdrop, opacity: moving(0, 0.0, 18, 60.0, :standard) })
}

fn add_dialog(edit scene: Scene) {
  var panel = box("Dialog", 220.0, 56.0, 360, 388, white, radius: 20)
  panel.look.has_shadow = true
  panel.y = moving(0, 136.0, 30, 56.0, :standard)
  panel.scale = moving(0, 70.0, 30, 100.0, :standard)
  panel.opacity = moving(0, 0.0, 12, 100.0, :standard)
  dialog = Place { parent: scene.add(panel) }
  scene.add(
    label("Title", "Invite to Fieldnotes", 24.0, 22.0, 312, size: 21, is_bold: true),
    dialog,
  )
  scene.add(label("Hint", "They'll get a link by email.", 24.0, 52.0, 312, color: gray), dialog)

  people = scene.add(Layer(:group, "People", 24.0, 92.0, Look { width: 312, height: 208 }), dialog)
  rows = Person.all.map(person => add_person(edit scene, person, people))
  scene.change_layer(rows[0], row => {
    row.x = moving(9, 40.0, 33, 0.0, :enter)
    row.opacity = moving(9, 0.0, 21, 100.0, :enter)
  })

  Stagger { model: rows[0] }.apply(edit scene)

  var send = box("Send button", 24.0, 320.0, 312, 44, violet, radius: 12)
  send.scale = moving(24, 70.0, 48, 100.0, :overshoot)
  send.opacity = moving(24, 0.0, 33, 100.0, :enter)
  scene.add(caption("Send invites", 312, 44), Place { parent: scene.add(send, dialog) })
}

fn add_person(edit scene: Scene, person: Person, list: Id) -> Id {
  tile = box("Row {Int(person) + 1}", 0.0, F64(Int(person) * 54), 312, 46, paper, radius: 12)
  row = scene.add(tile, Place { parent: list })
  inside = Place { parent: row }
  avatar = scene.add(box("Avatar", 8.0, 7.0, 32, 32, person.color, radius: 16), inside)
  scene.add(caption(person.full_name.first_bytes(1), 32, 32), Place { parent: avatar })
  scene.add(label("Name", person.full_name, 52.0, 12.0, 170), inside)
  scene.add(label("Access", person.access, 240.0, 13.0, 64, size: 13, color: gray), inside)
  row
}

// Only the first action moves, so that there's something to stagger.
fn add_sheet(edit scene: Scene) {
  var panel = box("Sheet", 200.0, 190.0, 400, 294, white, radius: 24)
  panel.look.has_shadow = true
  panel.y = moving(0, 510.0, 30, 190.0, :standard)
  sheet = Place { parent: scene.add(panel) }
  scene.add(box("Grabber", 180.0, 10.0, 40, 5, hex(0xd3d1e0), radius: 3), sheet)
  scene.add(label("Title", "Trip to Skye", 24.0, 28.0, 352, size: 19, is_bold: true), sheet)

  list = scene.add(Layer(:group, "Actions", 20.0, 72.0, Look { width: 360, height: 202 }), sheet)
  for i, words in ["Share", "Rename", "Duplicate", "Archive"] {
    var tile = box(words, 0.0, F64(i * 52), 360, 46, paper, radius: 12)
    if i == 0 {
      tile.y = moving(12, 32.0, 36, 0.0, :overshoot)
      tile.opacity = moving(12, 0.0, 24, 100.0, :enter)
    }

    row = scene.add(tile, Place { parent: list })
    scene.add(label("Caption", words, 16.0, 12.0, 200), Place { parent: row })
  }
}

fn box(
  name: Str,
  x: Amount,
  y: Amount,
  width: Side,
  height: Side,
  color: Color,
  radius: Radius = 0,
) -> Layer {
  Layer(:box, name, x, y, Look { width, height, color, radius })
}

fn label(
  name: Str,
  words: Str,
  x: Amount,
  y: Amount,
  width: Side,
  size: FontSize = 15,
  color: Color = ink,
  is_bold: Bool = false,
) -> Layer {
  Layer(:text, name, x, y, Look { width, height: size + 7, color, words, font_size: size, is_bold })
}

fn caption(words: Str, width: Side, height: Side) -> Layer {
  look = Look { width, height, words, color: white, is_bold: true, is_centered: true }
  Layer(:text, "Caption", 0.0, 0.0, look)
}

fn moving(start: Frame, from: Amount, end: Frame, to: Amount, preset: Preset) -> Track {
  var track = Track(from)
  track.add_key(start)
  track.set_curve(start, preset.curve)
  track.set_value(end, to)
  track
}
