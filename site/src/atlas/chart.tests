import ../invention/country { invent }
import ./spacing { crowding }

test "the coast fits on the page" (number: u32) {
  for at in lines_of(invent(number), :shore).flatten() {
    expect 0.0 < at.x < F64(width) and 0.0 < at.y < F64(height)
  }
}

test "a neighbor is drawn nearer to its own bearing than to any other" (number: u32) {
  country = invent(number)
  for cell in country.cells() {
    for side in Bearing.all.filter(it => country.cells().has(cell.next(it))) {
      way = along_lane(country, cell.next(side), side, 0.0) - along_lane(country, cell, side, 0.0)
      heading = point(F64(side.across), F64(side.down))
      expect way.dot(heading) > way.cross(heading).abs()
    }
  }
}

test "a road meets a drawn river or the coast just where the records say" (number: u32) {
  country = invent(number)
  (rivers, coast) = (lines_of(country, :river).flatten(), lines_of(country, :shore).flatten())
  for district in country.districts {
    for side in Bearing.all {
      crossing = locate(country, district.cell, Spot { stretch: :border(side) })
      border = district.borders.toward(side)
      expect rivers.any(at => (at - crossing).length() < 0.5) == (border == :river)
      expect coast.any(at => (at - crossing).length() < 0.5) == (border == :shore)
    }
  }
}

test "a border has peaks along it just where the records say" (number: u32) {
  country = invent(number)
  peaks = survey(country).peaks
  for district in country.districts {
    for side in Bearing.all {
      line = border_line(country, district.cell, side)
      on_line = peaks.count(peak => line.any(at => (at - peak).length() < 0.001))
      expect on_line == if district.borders.toward(side) == :mountains { 4 } else { 0 }
    }
  }
}

// Seen from a point inside, the outline goes all the way round.
fn encircles(outline: [Point], at: Point) -> Bool {
  turns = List.filled_by(outline.size, i => {
    (from, to) = (outline[i] - at, outline[(i + 1) % outline.size] - at)
    from.cross(to).atan2(from.dot(to))
  })

  turns.sum().abs() > 3.0
}

fn as_drawn(outline: Str) -> List<Point> {
  outline[1..outline.size - 1].split('L').list().map(pair => {
    (x, y) = pair.cut(' ')
    point(x.to_float() else panic("no x"), y?.to_float() else panic("no y"))
  })
}

// A click that's aimed at the middle can land a pixel off, which on a phone is nearly three units.
fn stray_names(country: Country) -> Int {
  misses = List.filled_by(
    12,
    i => point(F64(i * 30).to_radians().cos(), F64(i * 30).to_radians().sin()) * 3.5,
  )
  survey(country).regions.count(region => {
    outline = as_drawn(region.outline)
    middle_of_name = region.center + region.name_shift + point(0.0, -4.0)
    not (misses + [point(0.0, 0.0)]).all(miss => encircles(outline, middle_of_name + miss))
  })
}

test "the middle of each name is well inside its own district" (number: u32) {
  expect stray_names(invent(number)) == 0
}

// Each has a name that would lie in the next district, if it moved clear of a peak or didn't move.
expect [752, 8708, 42_489, 3_755_959_805].all(number => stray_names(invent(number)) == 0)

// Each has a name whose clearest place is right on a border.
expect [298, 2783, 2865].all(number => stray_names(invent(number)) == 0)

// Each has a district that's too shallow for a name above or below its symbol.
expect [918, 4409, 19_723].all(number => stray_names(invent(number)) == 0)

fn crowded_names(country: Country) -> Int {
  chart = survey(country)
  peaks = chart.peaks.map(peak_bounds)
  chart.regions.count(region => {
    name = name_bounds(country.name_of(region.cell), region.center + region.name_shift)
    crowding(name, peaks) > 0.0
  })
}

// A narrow district between two ranges may have no room at all.
test "fewer than one name in 100 touches a peak" {
  expect List.filled_by(100, i => crowded_names(invent(i + 1))).sum() < 44
}
