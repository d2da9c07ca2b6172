// The towns' names on the page. Their sizes and the caption's depend on the device's font, so they
// are measured, which a ResizeObserver does before the browser paints them.
import browser
import shading { Vec2, vec2 }
import ./picture/view { View }
import ./rules/layout { Rect, arrange }

// A name lies this many paces below its town's middle, if nothing is in its way.
const drop_paces: F32 = 34

// `town` is its town's middle.
pub data Name { text: Text, town: Vec2, is_yours: Bool }

// The whole pixels that an element takes up.
pub fn rect_of(element: Element) -> Rect {
  box = element.get_bounding_client_rect()
  (left, top) = (box.left.floor().to_int_clamped(), box.top.floor().to_int_clamped())
  (right, bottom) = (box.right.ceil().to_int_clamped(), box.bottom.ceil().to_int_clamped())
  Rect { left, top, width: right - left, height: bottom - top }
}

// An element that's pinned to an edge also moves when the window changes its size.
pub fn watch(observer: ResizeObserver, element: Element) {
  observer.observe(element)
  observer.observe(document.document_element)
}

// A window may be too small to hold them all apart, and even then none is left out.
fn laid_out(
  names: [Name],
  sizes: Map<Int, Rect>,
  covers: [Rect],
  view: View,
  window_size: Vec2,
) -> List<Rect> {
  drop = drop_paces / view.camera.size.y * window_size.y
  wanted = List.filled_by(names.size, k => {
    size = sizes.get(k) else Rect {}
    middle = view.uv_of(names[k].town) * window_size + vec2(0, drop)
    corner = middle - vec2(F32(size.width), F32(size.height)) / 2
    Rect { ..size, left: rounded(corner.x), top: rounded(corner.y) }
  })

  whole = Rect { width: rounded(window_size.x), height: rounded(window_size.y) }
  arrange(wanted, whole, covers, rounded(drop))
    else arrange(wanted, whole, [], rounded(drop))
    else wanted
}

fn rounded(pixels: F32) -> Int { pixels.round().to_int_clamped() }

// `covers` are the caption and the buttons.
pub view Names(names: List<Name>, covers: List<Rect>, view: View, window_size: Vec2) {
  // These are by position in `names`. One that has yet to be measured takes up no room.
  var sizes = Map<Int, Rect>()
  live placed = laid_out(names, @sizes, covers, view, window_size)

  fn watch_name(k: Int, element: HTMLElement) {
    ResizeObserver(_ => @sizes[k] = rect_of(element)).observe(element)
  }

  for k, name in names key k {
    <span
      class="town"
      class.yours={name.is_yours}
      style.left="{@placed[k].left}px"
      style.top="{@placed[k].top}px"
      on.mount={watch_name(k, element)}
    >
      {name.text}
    </span>
  }
}
