// The names that are written on the picture.
import shading { Vec2, vec2 }
import ./draw/viewport { Viewport }
import ./rules/anatomy { eye_center, sheet_center }

pub view Labels(framing: Viewport) {
  <Label
    at={framing.to_canvas(eye_center + vec2(0, if framing.is_upright { -35 } else { -32 }))}
    text="Eye"
  />
  <Label
    at={framing.to_canvas(vec2(73, if framing.is_upright { 22 } else { 35 }))}
    text="Optic nerve"
  />
  <Label at={framing.to_canvas(sheet_center + vec2(-34, -33))} text="Brain"/>
}

view Label(at: Vec2, text: Str) {
  <span class="name" style.left="{F64(at.x) * 100}%" style.top="{F64(at.y) * 100}%">{text}</span>
}
