import colors { Color }
import json { Json }
import ./move { Amount, Frame }
import ./numbers { within }
import ./origin { Origin }
import ./pose { Area, Point, Pose }
import ./track { Track }

// `least` and `most` limit what a person can enter.
pub table Property | label: Str | unit: Str | least: Amount | most: Amount {
  x                | "X"        | "px"      | -10000.0      | 10000.0
  y                | "Y"        | "px"      | -10000.0      | 10000.0
  scale            | "Scale"    | "%"       | 0.0           | 10000.0
  opacity          | "Opacity"  | "%"       | 0.0           | 100.0
}

// A curve can overshoot, but nothing looks more opaque than 100%, or less than 0%.
pub fn Property.shown(self, value: F64) -> F64 {
  if self == :opacity { within(value, 0.0, 100.0) } else { value }
}

pub table Kind | label: Str {
  box          | "Box"
  text         | "Label"
  group        | "Group"
}

pub const longest_side = 4000

pub type Id = Int where 1 <= it <= 1_000_000
pub type Side = Int where 1 <= it <= longest_side, "A side is from 1 to 4000 pixels."
pub type Radius = Int where 0 <= it <= 2000, "A radius is from 0 to 2000 pixels."
pub type FontSize = Int where 4 <= it <= 400, "Text is from 4 to 400 pixels high."

pub fn side_near(length: F64) -> Side { length.round().to_int_clamped(1, longest_side) }

// Makes a color from a number such as 0x5b4bdb.
pub fn hex(rgb: u32) -> Color {
  colors.rgb(u8.wrap(rgb >> 16), u8.wrap(rgb >> 8), u8.wrap(rgb))
}

// All that stays the same while a layer moves. Each kind of layer uses some of it.
pub data Look {
  width: Side,
  height: Side,
  color: Color = hex(0x1c1b29),
  radius: Radius = 0,
  has_shadow: Bool = false,
  words: Text = "",
  font_size: FontSize = 15,
  is_bold: Bool = false,
  is_centered: Bool = false,
  origin: Origin = :center,
}

// `depth` is how many layers it's inside.
pub data Layer {
  key id: Id = 1,
  depth: Size = 0,
  name: Text,
  kind: Kind,
  look: Look,
  x: Track,
  y: Track,
  scale: Track = Track(100.0),
  opacity: Track = Track(100.0),
}

pub Layer is Json

pub fn Layer.new(kind: Kind, name: Str, x: Amount, y: Amount, look: Look) -> Layer {
  Layer { name, kind, look, x: Track(x), y: Track(y) }
}

pub fn Layer.track(self, property: Property) -> edit Track {
  match property {
    :x => @x
    :y => @y
    :scale => @scale
    :opacity => @opacity
  }
}

// Whether two layers differ in nothing but their tracks and their depth.
pub spec fn Layer.is_like(self, other: Layer) -> Bool {
  @id == other.id and @name == other.name and @kind == other.kind and identical(@look, other.look)
}

pub fn Layer.shown_at(self, property: Property, frame: Frame) -> Amount {
  property.shown(@track(property).value_at(frame))
}

// A value stops at the property's limits. A new parent or a curve may have taken it beyond them
// already, and then it can only come back toward them.
pub fn Layer.set(edit self, property: Property, frame: Frame, value: F64) {
  claim if property.least <= value <= property.most { @shown_at(property, frame) == value }

  // It never goes the wrong way, or further than it was asked to.
  spec was = old @shown_at(property, frame)
  claim if value <= was { value <= @shown_at(property, frame) <= was }
  claim if value >= was { was <= @shown_at(property, frame) <= value }

  claim @track(property).agrees_beside((old self).track(property), frame)
  claim every other: Property {
    other == property or identical(@track(other), (old self).track(other))
  }

  now = @shown_at(property, frame)
  @track(property)
    .set_value(frame, within(value, min(property.least, now), max(property.most, now)))
}

pub fn Layer.animated(self) -> List<Property> {
  claim every property: Property { result.has(property) == @track(property).is_animated() }

  Property.all.filter(property => @track(property).is_animated())
}

pub fn Layer.is_animated(self) -> Bool {
  claim result == any property: Property { @track(property).is_animated() }

  not @animated().is_empty()
}

// The frames on which any of its properties has a keyframe, in order.
pub fn Layer.key_frames(self) -> List<Frame> {
  claim every frame: Frame {
    result.has(frame) == any property: Property { @track(property).has_key(frame) }
  }

  claim result.is_empty() != @is_animated()
  claim every frame in result { result[0] <= frame <= result[result.size - 1] }

  var frames = List<Frame>()
  for done, property in Property.all {
    invariant every frame: Frame {
      frames.has(frame) == any it: Property { Int(it) < done and @track(it).has_key(frame) }
    }

    spec earlier = frames
    for at, key in @track(property).keys {
      invariant every frame: Frame {
        frames.has(frame)
          == (earlier.has(frame) or any i in 0..at { @track(property).keys[i].frame == frame })
      }

      if not frames.has(key.frame) { frames.push(key.frame) }
    }
  }

  prove every property: Property {
    if @track(property).is_animated() { frames.has(@track(property).keys[0].frame) }
  }

  frames.sorted()
}

// Where its origin is, in its own pixels.
pub fn Layer.pivot(self) -> Point {
  claim result.x == match @look.origin {
    :top_left | :left | :bottom_left => 0.0
    :top | :center | :bottom => F64(@look.width) / 2.0
    :top_right | :right | :bottom_right => F64(@look.width)
  }

  claim result.y == match @look.origin {
    :top_left | :top | :top_right => 0.0
    :left | :center | :right => F64(@look.height) / 2.0
    :bottom_left | :bottom | :bottom_right => F64(@look.height)
  }

  Point { x: F64(@look.width) * @look.origin.across, y: F64(@look.height) * @look.origin.down }
}

// Its pose inside its parent. A layer scales about its origin, as an element does in CSS.
pub fn Layer.pose_at(self, frame: Frame) -> Pose {
  (pivot, scale) = (@pivot(), @shown_at(:scale, frame) / 100.0)
  Pose {
    x: @shown_at(:x, frame) + pivot.x * (1.0 - scale),
    y: @shown_at(:y, frame) + pivot.y * (1.0 - scale),
    scale,
    opacity: @shown_at(:opacity, frame) / 100.0,
  }
}

// Where the origin is in the parent depends on X and Y, and not on the scale.
pub proof fn origin_stays(layer: Layer, frame: Frame) {
  spec drawn = layer.pose_at(frame).outward(layer.pivot())
  claim drawn.x.is_near(layer.shown_at(:x, frame) + layer.pivot().x, 1e-6)
  claim drawn.y.is_near(layer.shown_at(:y, frame) + layer.pivot().y, 1e-6)

  percent = layer.shown_at(:scale, frame)
  pivot_stays(layer.shown_at(:x, frame), layer.pivot().x, percent)
  pivot_stays(layer.shown_at(:y, frame), layer.pivot().y, percent)
}

proof fn pivot_stays(start: Amount, pivot: F64, percent: Amount) {
  require 0.0 <= pivot <= 4000.0

  spec scale = percent / 100.0
  claim (start + pivot * (1.0 - scale) + scale * pivot).is_near(start + pivot, 1e-6)
}

// What the layer covers when it has this pose.
pub fn Layer.area(self, pose: Pose) -> Area {
  far_corner = pose.outward(Point { x: F64(@look.width), y: F64(@look.height) })
  Area(Point { x: pose.x, y: pose.y }, far_corner)
}
