// Measuring the page. The sizes of words and buttons depend on the device's font, and a
// ResizeObserver tells them before the browser paints.
import browser
import ../rules/layout { Rect }

// The whole pixels that an element takes up.
pub fn rect_of(element: Element) -> Rect {
  box = element.get_bounding_client_rect()
  (left, top) = (box.left.floor().to_int_clamped(), box.top.floor().to_int_clamped())
  (right, bottom) = (box.right.ceil().to_int_clamped(), box.bottom.ceil().to_int_clamped())
  Rect { left, top, width: right - left, height: bottom - top }
}

// An element that's pinned to an edge also moves when the window changes its size.
pub fn watch(observer: ResizeObserver, element: Element) {
  observer.observe(element)
  observer.observe(document.document_element)
}
