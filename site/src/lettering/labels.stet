// Gathers all the lettering that lies over the picture, and stacks it in order.
import ../rules/layout { Rect }
import ../world { World }
import ./caption { Caption, Report }
import ./flags { Flag, Flags, flags_of }
import ./names { Name, Names, names_of }
import ./ring_years { RingYear, RingYears, ring_years_of }
import ./viewport { Viewport }

// What the lettering shows of the world in one frame.
pub data Labels {
  viewport: Viewport,
  report: Report,
  names: List<Name>,
  ring_years: List<RingYear>,
  flags: List<Flag>,
}

pub fn Labels.new(world: World, viewport: Viewport) -> Labels {
  Labels {
    viewport,
    report: Report(world, viewport.view),
    names: names_of(world, viewport.view),
    ring_years: ring_years_of(world.storm, viewport),
    flags: flags_of(world, viewport),
  }
}

pub view Lettering(labels: Labels, advice: Str, is_staking: Bool, buttons: Rect) {
  var caption_box = Rect {}

  <div class="lettering">
    <RingYears years={labels.ring_years}/>
    <Caption
      report={labels.report}
      advice={advice}
      is_staking={is_staking}
      box={edit @caption_box}
    />
    <Flags flags={labels.flags}/>

    // These come last, so that no year or flag can hide one.
    <Names names={labels.names} covers={[@caption_box, buttons]} viewport={labels.viewport}/>
  </div>
}
