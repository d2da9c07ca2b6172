// Everything that stands up from the map. It's all drawn together, from the top of the sheet down,
// so that near things hide far ones.
import shading { Quad, Rgba, Vec2 }
import ../history/valley { Valley }
import ../history/woods { Tree }
import ./setting { Setting }
import ./trees
import ./view { View }

pub type Figure = tree(Tree)

pub fn figures_of(valley: Valley, view: View) -> List<Figure> {
  var figures = valley.woods.trees().map(tree => Figure.tree(tree))
  figures.sort_by(figure => view.turn(figure.at()).y)
  figures
}

pub fn Figure.at(self) -> Vec2 {
  match self {
    :tree(tree) => tree.at
  }
}

pub fn Figure.quad(self, setting: Setting) -> Quad {
  match self {
    :tree(tree) => trees.quad(tree, setting)
  }
}

pub fn Figure.color_at(self, setting: Setting, point: Vec2) -> Rgba {
  match self {
    :tree(tree) => trees.color_at(tree, setting, point)
  }
}
