// Everything that stands up from the map. It's all drawn together, from the top of the sheet down,
// so that near things hide far ones.
import shading { Quad, Rgba, Vec2 }
import ../history/houses { Building }
import ../history/valley { Valley }
import ../history/woods { Tree }
import ./buildings
import ./setting { Setting }
import ./trees
import ./view { View }

pub type Figure = tree(Tree) | building(Building)

pub fn figures_of(valley: Valley, view: View) -> List<Figure> {
  var figures = valley.woods.trees().map(tree => Figure.tree(tree))
  for building in valley.houses.buildings() { figures.push(:building(building)) }

  // Two that are level go from left to right, so that no later era can swap them.
  figures.sort_by(figure => {
    foot = view.turn(figure.at())
    (foot.y, foot.x)
  })

  figures
}

pub fn Figure.at(self) -> Vec2 {
  match self {
    :tree(tree) => tree.at
    :building(building) => building.at
  }
}

pub fn Figure.quad(self, setting: Setting) -> Quad {
  match self {
    :tree(tree) => trees.quad(tree, setting)
    :building(building) => buildings.quad(building, setting)
  }
}

pub fn Figure.color_at(self, setting: Setting, point: Vec2) -> Rgba {
  match self {
    :tree(tree) => trees.color_at(tree, setting, point)
    :building(building) => buildings.color_at(building, setting, point)
  }
}
