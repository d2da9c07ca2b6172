// The towns' names: which towns are named, and where on the page each name lies.
import browser
import shading { Vec2, vec2 }
import ../history/land { place_of }
import ../picture/view { View }
import ../rules/layout { Rect, arrange }
import ../rules/places { Place }
import ../rules/storm { Storm }
import ../world { World }
import ./measure { rect_of }
import ./viewport { Viewport }

// For this long after a bolt, the names are those of its flash.
const flash_names_ms = 1000

// A name lies this many paces below its town's middle, if nothing is in its way.
const drop_paces: F32 = 34

// `town` is its town's middle.
pub data Name { text: Text, town: Vec2, is_yours: Bool }

// The era whose towns are named at a place.
fn named_era(storm: Storm, place: Place) -> Int {
  if storm.strikes.last() is some(strike) and storm.now - strike.time < flash_names_ms {
    return strike.era
  }

  storm.era_at(place)
}

// A town is named while it's lived in, by the era at its own middle, if that's in the window.
pub fn names_of(world: World, view: View) -> List<Name> {
  world.valley.towns
    .filter(town => town.is_lived_in_at(named_era(world.storm, place_of(town.at))))
    .filter(town => view.shows(town.at))
    .map(town => Name { text: town.name, town: town.at, is_yours: town.is_yours })
}

// A window may be too small to hold them all apart, and even then none is left out.
fn laid_out(
  names: [Name],
  sizes: Map<Int, Rect>,
  covers: [Rect],
  viewport: Viewport,
) -> List<Rect> {
  drop = drop_paces / viewport.view.camera.size.y * viewport.size.y
  wanted = List.filled_by(names.size, k => {
    size = sizes.get(k) else Rect {}
    middle = viewport.pixel_of(names[k].town) + vec2(0, drop)
    corner = middle - vec2(F32(size.width), F32(size.height)) / 2
    Rect { ..size, left: rounded(corner.x), top: rounded(corner.y) }
  })

  whole = Rect { width: rounded(viewport.size.x), height: rounded(viewport.size.y) }
  arrange(wanted, whole, covers, rounded(drop))
    else arrange(wanted, whole, [], rounded(drop))
    else wanted
}

fn rounded(pixels: F32) -> Int { pixels.round().to_int_clamped() }

// `covers` are the caption and the buttons.
pub view Names(names: List<Name>, covers: List<Rect>, viewport: Viewport) {
  // These are by position in `names`. One that has yet to be measured takes up no room.
  var sizes = Map<Int, Rect>()
  live placed = laid_out(names, @sizes, covers, viewport)

  fn watch_name(k: Int, element: HTMLElement) {
    ResizeObserver(_ => @sizes[k] = rect_of(element)).observe(element)
  }

  for k, name in names key k {
    <span
      class="town"
      class.yours={name.is_yours}
      style.left="{@placed[k].left}px"
      style.top="{@placed[k].top}px"
      on.mount={watch_name(k, element)}
    >
      {name.text}
    </span>
  }
}
