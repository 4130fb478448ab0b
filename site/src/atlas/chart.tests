import ../invention/country { invent }

test "the coast fits on the page" (number: u32) {
  for at in lines_of(invent(number), :shore).flatten() {
    expect 0.0 < at.x < F64(width) and 0.0 < at.y < F64(height)
  }
}

test "a neighbor is drawn nearer to its own bearing than to any other" (number: u32) {
  country = invent(number)
  for cell in country.cells() {
    for side in Bearing.all.filter(it => country.cells().has(cell.next(it))) {
      way = along_lane(country, cell.next(side), side, 0.0) - along_lane(country, cell, side, 0.0)
      heading = point(F64(side.across), F64(side.down))
      expect way.dot(heading) > way.cross(heading).abs()
    }
  }
}

test "a road meets a drawn river or the coast just where the records say" (number: u32) {
  country = invent(number)
  (rivers, coast) = (lines_of(country, :river).flatten(), lines_of(country, :shore).flatten())
  for district in country.districts {
    for side in Bearing.all {
      crossing = locate(country, district.cell, Spot { stretch: :border(side) })
      border = district.borders.toward(side)
      expect rivers.any(at => (at - crossing).length() < 0.5) == (border == :river)
      expect coast.any(at => (at - crossing).length() < 0.5) == (border == :shore)
    }
  }
}

test "a border has peaks along it just where the records say" (number: u32) {
  country = invent(number)
  peaks = survey(country).peaks
  for district in country.districts {
    for side in Bearing.all {
      line = border_line(country, district.cell, side)
      on_line = peaks.count(peak => line.any(at => (at - peak).length() < 0.001))
      expect on_line == if district.borders.toward(side) == :mountains { 4 } else { 0 }
    }
  }
}
