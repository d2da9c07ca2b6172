test "for ten thousand years the river stays whole, keeps to its plain, and leaves ponds" {
  land = Land(each(1, 2, 3))
  var river = River(land), eras_with_new_ponds = 0

  // These eras run from the year 0 to 10,000.
  for era in -31..169 {
    year = start_of(era)
    river.flow(land, era)
    river.forget_before(year)
    course = river.course
    expect course[0].x < 0 and course[course.size - 1].x > extent.x
    for k in 1..course.size {
      expect (course[k] - course[k - 1]).length() < 20
      expect abs(course[k].y - floor_y(course[k].x)) < 195
    }

    if year >= 5000 and river.old_beds.any(bed => bed.year >= year and bed.wet_years > 0) {
      eras_with_new_ponds += 1
    }
  }

  expect eras_with_new_ponds > 20
}
