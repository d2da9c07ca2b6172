// Paints the valley, with each place as it is in the year that a YearMap gives it.
import graphics as g
import shading { transparent }
import ../history/land { Land }
import ./ground
import ./view { View }
import ./years { YearMap }

// The valley's history, as the GPU has it.
pub type Scene { land: Land, relief: g.Texture }

pub fn Scene.new(land: Land) -> Scene { Scene { land, relief: ground.relief_of(land) } }

pub fn Scene.paint(self, edit frame: g.Frame, view: View, years: YearMap) -> g.Texture {
  frame.render_to_texture(frame.width, frame.height, transparent, (edit pass) => {
    pass.camera = view.camera
    pass.fill(pixel => {
      at = view.point_at(pixel.uv)
      ground.color_at(@land, @relief, view, at, years.year(at))
    })
  })
}
