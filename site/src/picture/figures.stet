// Everything that stands up from the map. It's all drawn together, from the top of the sheet down,
// so that near things hide far ones.
import shading { Quad, Rgba, Vec2 }
import ../history/homestead { Room }
import ../history/houses { Building }
import ../history/land { doorstep }
import ../history/life { Life }
import ../history/valley { Valley }
import ../history/woods { Tree }
import ./buildings
import ./home
import ./pear
import ./setting { Setting }
import ./trees
import ./view { View }

pub type Figure = tree(Tree) | building(Building) | room(Room) | porch | pear(Life)

pub fn figures_of(valley: Valley, view: View) -> List<Figure> {
  var figures = valley.woods.trees().map(tree => Figure.tree(tree))
  for building in valley.houses.buildings() { figures.push(:building(building)) }
  for room in valley.homestead.rooms.sorted_by(room => Int(room.part)) { figures.push(:room(room)) }
  figures.push(:porch)
  for life in valley.homestead.pears { figures.push(:pear(life)) }
  figures.sort_by(figure => view.turn(figure.at(view)).y)
  figures
}

// The point of the valley whose year a figure keeps. The whole house keeps the porch's.
pub fn Figure.at(self, view: View) -> Vec2 {
  match self {
    :tree(tree) => tree.at
    :building(building) => building.at
    :room(_) | :porch => doorstep
    :pear(_) => doorstep + view.turn(pear.offset)
  }
}

pub fn Figure.quad(self, setting: Setting) -> Quad {
  match self {
    :tree(tree) => trees.quad(tree, setting)
    :building(building) => buildings.quad(building, setting)
    :room(room) => buildings.quad(room.building, setting.moved(home.offset_of(room)))
    :porch => home.quad(setting)
    :pear(life) => pear.quad(life, setting)
  }
}

pub fn Figure.color_at(self, setting: Setting, point: Vec2) -> Rgba {
  match self {
    :tree(tree) => trees.color_at(tree, setting, point)
    :building(building) => buildings.color_at(building, setting, point)
    :room(room) => buildings.color_at(room.building, setting.moved(home.offset_of(room)), point)
    :porch => home.color_at(setting, point)
    :pear(life) => pear.color_at(life, setting, point)
  }
}
