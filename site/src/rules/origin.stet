// The point of a layer's rectangle that it scales about.

// `across` and `down` are shares of the layer's width and height. `css` is the name in CSS.
pub table Origin | label: Str     | css: Str       | across: F64 | down: F64 {
  top_left       | "Top left"     | "top left"     | 0.0         | 0.0
  top            | "Top"          | "top"          | 0.5         | 0.0
  top_right      | "Top right"    | "top right"    | 1.0         | 0.0
  left           | "Left"         | "left"         | 0.0         | 0.5
  center         | "Center"       | "center"       | 0.5         | 0.5
  right          | "Right"        | "right"        | 1.0         | 0.5
  bottom_left    | "Bottom left"  | "bottom left"  | 0.0         | 1.0
  bottom         | "Bottom"       | "bottom"       | 0.5         | 1.0
  bottom_right   | "Bottom right" | "bottom right" | 1.0         | 1.0
}
