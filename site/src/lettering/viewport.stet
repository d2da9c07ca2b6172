import shading { Vec2, vec2 }
import ../picture/view { View }

// The window that the lettering lies in: its view of the valley, and its size in CSS pixels. The
// view goes by the canvas's own pixels, of which a sharp screen has more.
pub data Viewport { view: View, size: Vec2 }

// The CSS pixel that shows a point of the valley.
pub fn Viewport.pixel_of(self, at: Vec2) -> Vec2 { @view.uv_of(at) * @size }
