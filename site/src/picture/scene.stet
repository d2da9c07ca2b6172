// Paints the valley, with each place as it is in the year that a YearMap gives it.
import gpu
import graphics as g
import shading { Vec2, transparent }
import ../history/fields { Field }
import ../history/houses { Building }
import ../history/land { Land }
import ../history/lanes { Lane }
import ../history/river { OldBed, Reach }
import ../history/valley { Valley }
import ../history/woods { Tree }
import ./buildings { glow_at, glow_quad }
import ./farmland
import ./figures { Figure, figures_of }
import ./great_oak { Coat, coats_of }
import ./ground
import ./home { Piece, pieces_of }
import ./passersby
import ./roads
import ./setting { Setting }
import ./view { View }
import ./water
import ./years { Ring, YearMap }

// The valley's history up to `era`, as the GPU has it for one view.
pub type Scene {
  pub readonly era: Int,
  pub readonly view: View,
  land: Land,
  relief: g.Texture,
  reaches: gpu.Buffer<Reach>,
  old_beds: gpu.Buffer<OldBed>,
  lanes: gpu.Buffer<Lane>,
  fields: gpu.Buffer<Field>,
  buildings: gpu.Buffer<Building>,
  figures: gpu.Buffer<Figure>,
  oaks: gpu.Buffer<Coat>,
  home: gpu.Buffer<Piece>,
  roosts: gpu.Buffer<Tree>,
}

pub fn Scene.new(valley: Valley, relief: g.Texture, view: View) -> Scene {
  Scene {
    era: valley.era,
    view,
    land: valley.land,
    relief,
    reaches: gpu.Buffer.of(valley.river.reaches),
    old_beds: gpu.Buffer.of(valley.river.old_beds),
    lanes: gpu.Buffer.of(valley.lanes.all),
    fields: gpu.Buffer.of(farmland.in_order(valley.fields)),
    buildings: gpu.Buffer.of(valley.houses.buildings()),
    figures: gpu.Buffer.of(figures_of(valley, view)),
    oaks: gpu.Buffer.of(coats_of(valley.oaks, view)),
    home: gpu.Buffer.of(pieces_of(valley.homestead)),
    roosts: gpu.Buffer.of(valley.woods.trees().filter(passersby.has_bird)),
  }
}

// `time` is in seconds, and only stirs things: it ages nothing.
pub fn Scene.paint(self, edit frame: g.Frame, years: YearMap, time: F32) -> g.Texture {
  survey = frame.render_to_texture(frame.width, frame.height, transparent, (edit pass) => {
    pass.camera = @view.camera
    water.survey_old_beds(edit pass, @old_beds, @view, years)
    water.survey_river(edit pass, @reaches, @view, years)
    roads.survey(edit pass, @lanes, @view, years)
  })

  frame.render_to_texture(frame.width, frame.height, transparent, (edit pass) => {
    pass.camera = @view.camera
    @paint_ground(edit pass, years)
    @paint_survey(edit pass, survey, years, time)
    passersby.draw_boats(edit pass, @reaches, @view, years, time)
    passersby.draw_lanterns(edit pass, @lanes, @view, years, time)
    @paint_figures(edit pass, years, time)
    @paint_oaks(edit pass, years, time)
    @paint_home(edit pass, years, time)
  })
}

fn Scene.paint_ground(self, edit pass: g.RenderPass, years: YearMap) {
  pass.fill(pixel => {
    at = @view.point_at(pixel.uv)
    ground.color_at(@land, @relief, @view, at, years.year(at))
  })

  pass.draw_quads(
    @fields,
    :premultiplied,
    field => farmland.quad(field, @view, at => years.around(at)),
    (pixel, field) => {
      at = @view.turn(pixel.position_2d())
      year = years.year(at)
      farmland.color_at(field, @view, at, year, @land.cold(year))
    },
  )
}

fn Scene.paint_survey(self, edit pass: g.RenderPass, survey: g.Texture, years: YearMap, time: F32) {
  pass.fill_with_alpha(:premultiplied, pixel => {
    (at, surveyed) = (@view.point_at(pixel.uv), survey.load(pixel.column(), pixel.row()))
    roads.over(
      water.color_at(surveyed, @view, at, @land.cold(years.year(at)), time),
      surveyed,
      @view,
    )
  })
}

fn Scene.paint_figures(self, edit pass: g.RenderPass, years: YearMap, time: F32) {
  pass.draw_quads(
    @buildings,
    :add,
    building => glow_quad(building, @setting_at(building.at, years, time)),
    (pixel, building) => glow_at(building, pixel.uv),
  )
  pass.draw_quads(
    @figures,
    :premultiplied,
    figure => figure.quad(@setting_at(figure.at(), years, time)),
    (pixel, figure) => figure.color_at(@setting_at(figure.at(), years, time), pixel.position_2d()),
  )
}

// These come after the other figures, so that no wood or town can hide one.
fn Scene.paint_oaks(self, edit pass: g.RenderPass, years: YearMap, time: F32) {
  pass.draw_quads(
    @oaks,
    :premultiplied,
    coat => coat.oak.quad(@setting_at(coat.oak.at, years, time)),
    (pixel, coat) => coat.color_at(@setting_at(coat.oak.at, years, time), pixel.position_2d()),
  )
}

fn Scene.paint_home(self, edit pass: g.RenderPass, years: YearMap, time: F32) {
  pass.draw_quads(
    @home,
    :premultiplied,
    piece => piece.quad(@setting_at(piece.at(@view), years, time)),
    (pixel, piece) => piece.color_at(
      @setting_at(piece.at(@view), years, time),
      pixel.position_2d(),
    ),
  )
}

// Birds belong to the thunder and not to any year, so a flash doesn't foresee them.
pub fn Scene.paint_birds(
  self,
  edit pass: g.RenderPass,
  rings: gpu.Buffer<Ring>,
  years: YearMap,
  time: F32,
) {
  passersby.draw_birds(edit pass, @roosts, rings, @view, years, time)
}

fn Scene.setting_at(self, at: Vec2, years: YearMap, time: F32) -> Setting {
  (foot, year, tremor) = (@view.turn(at), years.year(at), years.tremor(at))
  Setting { foot, pixel: @view.pixel, time, year, cold: @land.cold(year), tremor }
}
