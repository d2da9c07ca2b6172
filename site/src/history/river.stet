// The river. Each bend wears away its outer bank, so bends grow into loops. When the neck of a loop
// closes, the river takes the short way, and the loop is left as a pond that slowly silts up.
import shading { Vec2, abs, noise, saturate, sign, smoothstep, sqrt, tanh, vec2 }
import ../shapes { segment }
import ./calendar { era_years, start_of }
import ./land { Land, extent, floor_y }

pub const half_width: F32 = 9
pub const step_years = 10

// An old bed can be made out for this many years.
pub const scar_years: F32 = 520

const spacing: F32 = 8
const overhang: F32 = 260

// A bend wears away at most this many paces of its bank in a step.
const fastest_drift: F32 = 7

// A short piece of the river, which drifts during the step that follows `year`. They're numbered
// from the source down.
pub data Reach { number: F32, from: Vec2, to: Vec2, from_drift: Vec2, to_drift: Vec2, year: F32 }

// A short piece of a course that the river left in `year`. It holds water for `wet_years` more.
pub data OldBed { from: Vec2, to: Vec2, year: F32, wet_years: F32 = 0 }

pub fn OldBed.half_width_in(self, year: F32) -> F32 {
  if year <= @year or @wet_years <= 0 { return 0 }
  half_width * sqrt(saturate(1 - (year - @year) / @wet_years))
}

// `course` is where the river runs in the latest year, from its source down.
pub type River {
  pub readonly course: List<Vec2>,
  pub readonly reaches: List<Reach> = [],
  pub readonly old_beds: List<OldBed> = [],
}

pub fn River.new(land: Land) -> River {
  count = ((extent.x + 2 * overhang) / spacing).to_int_clamped(2, 1000)
  course = List.filled_by(count, k => {
    x = F32(k) * spacing - overhang
    vec2(x, floor_y(x) + (noise(land.origin + vec2(x / 70, 0)) - 0.5) * 120)
  })

  River { course }
}

// Runs from the start of an era to its end.
pub fn River.flow(edit self, land: Land, era: Int) {
  claim every past: F32 {
    if past <= start_of(era) { @agrees(old self, past) }
  }

  start = start_of(era)
  for k in 1..@course.size {
    @old_beds.push(OldBed { from: @course[k - 1], to: @course[k], year: start })
  }

  for elapsed in 0..era_years by step_years {
    invariant every past: F32 {
      if past <= start { @agrees(old self, past) }
    }

    year = start + F32(elapsed)
    @cut_off_loops(year)
    @course = evenly_spaced(@course)
    @wander(land, year)
  }
}

// Whether the river or a pond lies on a spot, in a year that ends an era.
pub fn River.covers(self, at: Vec2, year: F32) -> Bool {
  // The reaches are in the order of their years, and under many rings there are tens of thousands.
  so_far = @reaches[..@reaches.partition_point(reach => reach.year < year)]
  last_step = so_far[so_far.partition_point(reach => reach.year + step_years < year)..]
  is_in_river = last_step.any(reach => {
    segment(at, reach.from + reach.from_drift, reach.to + reach.to_drift) < half_width
  })

  is_in_river or @old_beds.any(bed => {
    bed.half_width_in(year) > 0 and segment(at, bed.from, bed.to) < bed.half_width_in(year)
  })
}

pub fn River.forget_before(edit self, year: F32) {
  claim every later: F32 {
    if later >= year { @agrees(old self, later) }
  }

  @reaches.retain(reach => reach.year + step_years >= year)
  @old_beds.retain(bed => bed.year + scar_years >= year)
}

fn River.wander(edit self, land: Land, year: F32) {
  claim every past: F32 {
    if past <= year { @agrees(old self, past) }
  }

  drifts = drifts_of(@course, land, year)
  for k in 1..@course.size {
    (from, to) = (@course[k - 1], @course[k])
    @reaches.push(Reach {
      number: F32(k),
      from,
      to,
      from_drift: drifts[k - 1],
      to_drift: drifts[k],
      year,
    })
  }

  for k, drift in drifts { @course[k] += drift }
}

// This is Howard and Knutson's model, in which a bank is worn by the bends just upstream of it.
fn drifts_of(course: [Vec2], land: Land, year: F32) -> List<Vec2> {
  bends = smoothed(smoothed(smoothed(bends_of(course))))
  var drifts = List.filled(course.size, vec2(0, 0))
  var upstream: F32 = 0
  for k in 1..course.size - 1 {
    at = course[k]
    upstream += (bends[k] - upstream) * 0.25
    whim = noise(land.origin + vec2(at.x / 70, year / 90)) - 0.5
    wear = tanh((upstream * 2.5 - bends[k]) * 4.5 + whim * 0.35)
    outward = -(course[k + 1] - course[k - 1]).normalize_or_zero().perpendicular()
    freedom = saturate(F32(min(k, course.size - 1 - k)) / 10)
    drifts[k] = (outward * wear + downhill(at)) * (fastest_drift * freedom)
  }

  drifts
}

// The valley's sides push the river back, and in the end push harder than it can wear.
fn downhill(at: Vec2) -> Vec2 {
  astray = at.y - floor_y(at.x)
  vec2(0, -sign(astray) * smoothstep(70, 230, abs(astray)) * 1.3)
}

// How sharply the course turns at each point.
fn bends_of(course: [Vec2]) -> List<F32> {
  var bends = List.filled(course.size, F32(0))
  for k in 1..course.size - 1 {
    (before, after) = (course[k] - course[k - 1], course[k + 1] - course[k])
    bends[k] = before.cross(after).atan2(before.dot(after))
  }

  bends
}

fn smoothed(values: [F32]) -> List<F32> {
  List.filled_by(values.size, k => {
    (values[max(k - 1, 0)] + values[k] * 2 + values[min(k + 1, values.size - 1)]) / 4
  })
}

fn evenly_spaced(course: [Vec2]) -> List<Vec2> {
  var even: List<Vec2> = [course[0]]
  var ahead = spacing
  for k in 1..course.size {
    length = (course[k] - course[k - 1]).length()
    while ahead < length {
      even.push(course[k - 1].mix(course[k], ahead / length))
      ahead += spacing
    }

    ahead -= length
  }

  even[even.size - 1] = course[course.size - 1]
  even
}

fn River.cut_off_loops(edit self, year: F32) {
  claim every past: F32 {
    if past <= year { @agrees(old self, past) }
  }

  shortest_loop = 12
  var start = 0
  while start + shortest_loop < @course.size {
    neck = @course[start]
    beyond = start + shortest_loop
    if @course[beyond..].find_last_where(at => are_touching(at, neck)) is some(k) {
      @old_beds.append(pond_of(@course[start..=beyond + k], year))
      @course.remove_range(start + 1, beyond + k)
    }

    start += 1
  }
}

// This is asked of every pair of points, and the cheap test of x turns most of them away.
fn are_touching(a: Vec2, b: Vec2) -> Bool {
  neck_width = half_width * 2.4
  abs(a.x - b.x) < neck_width and (a - b).length() < neck_width
}

// A pond silts up from its two ends, so it shrinks to a crescent.
fn pond_of(bend: [Vec2], year: F32) -> List<OldBed> {
  claim every bed in result { identical(bed.year, year) }

  List.filled_by(bend.size - 1, k => {
    along = (F32(k) + 0.5) / F32(bend.size - 1)
    wet_years = 4 + (along * (1 - along) * 4).powi(4) * 330
    OldBed { from: bend[k], to: bend[k + 1], year, wet_years }
  })
}

spec fn River.shows_reach(self, sight: Reach, year: F32) -> Bool {
  sight.year < year <= sight.year + step_years and any reach in @reaches { identical(reach, sight) }
}

spec fn River.shows_bed(self, sight: OldBed, year: F32) -> Bool {
  sight.year < year <= sight.year + scar_years and any bed in @old_beds { identical(bed, sight) }
}

pub spec fn River.agrees(self, other: River, year: F32) -> Bool {
  (every sight: Reach { @shows_reach(sight, year) == other.shows_reach(sight, year) })
    and every sight: OldBed { @shows_bed(sight, year) == other.shows_bed(sight, year) }
}
