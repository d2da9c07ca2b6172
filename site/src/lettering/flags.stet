// The flags that mark the stakes.
import icons { Icon }
import shading { Vec2, vec2 }
import ../history/land { point_of }
import ../rules/stakes { Kind, Stake }
import ../world { World }
import ./viewport { Viewport }

// No flag is larger than this many CSS pixels, or reaches further than this past its foot.
// style.css is given the size, and draws a flag no larger.
const flag_size: F32 = 29
const flag_overhang: F32 = 2.5

// A stake's flag, whose pole has its foot at these percentages of the window. It `is_answered` once
// its bolt has fallen, and then can't be pulled up.
pub data Flag { kind: Kind, foot: Vec2, is_answered: Bool, hangs_down: Bool, flies_left: Bool }

pub fn flags_of(world: World, viewport: Viewport) -> List<Flag> {
  world.flags().map(stake => flag_of(stake, world, viewport))
}

// Near an edge of the window, a flag turns about its foot to stay whole.
fn flag_of(stake: Stake, world: World, viewport: Viewport) -> Flag {
  var foot = viewport.pixel_of(point_of(stake.place))
  if viewport.view.shows(point_of(stake.place)) {
    foot = foot.min(viewport.size - flag_overhang).max(vec2(flag_overhang, flag_overhang))
  }

  Flag {
    kind: stake.kind,
    foot: foot / viewport.size * 100,
    is_answered: not world.stakes.has(stake),
    hangs_down: foot.y < flag_size,
    flies_left: foot.x > viewport.size.x - flag_size,
  }
}

pub view Flags(flags: List<Flag>) {
  for k, flag in flags key k {
    <span
      class="flag for-{flag.kind.name}"
      class.answered={flag.is_answered}
      class.hangs-down={flag.hangs_down}
      class.flies-left={flag.flies_left}
      style.--flag-size="{flag_size}px"
      style.left="{flag.foot.x}%"
      style.top="{flag.foot.y}%"
    >
      <Icon name={if flag.is_answered { icons.flag } else { icons.flag_triangle_right }}/>
    </span>
  }
}
