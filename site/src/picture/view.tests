type Pixels = Int where 1 <= it <= 8000

test "any window shows both the hill and the porch" (width: Pixels, height: Pixels) {
  view = View(width, height)
  for at in [land.hilltop, land.doorstep] {
    uv = view.uv_of(at)
    expect 0.1 < uv.x < 0.9 and 0.1 < uv.y < 0.9
    expect (view.point_at(uv) - at).length() < 1
  }
}
