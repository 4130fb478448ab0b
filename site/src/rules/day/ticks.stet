// Her ticks, and the districts that her marks leave.
part of day

// The ticks of every page. The old ones belong to where she woke.
pub fn Day.ticks(self) -> List<Clue> {
  claim result.size == @old_ticks.size + @page_ticks.size
    and result[@old_ticks.size..] == @page_ticks
  claim every i in 0..@old_ticks.size {
    result[i] == Clue { offset: Offset { east: 0, south: 0 }, sight: :custom(@old_ticks[i]) }
  }

  @old_ticks.map(custom => Clue { offset: Offset {}, sight: :custom(custom) }) + @page_ticks
}

fn Day.set_ticks(edit self, take ticks: List<Clue>) { (@old_ticks, @page_ticks) = ([], ticks) }

fn after_pressing(pressed: Clue, ticks: [Clue]) -> List<Clue> {
  others = ticks.filter(tick => not tick.answers(pressed))
  if ticks.has(pressed) { others } else { others + [pressed] }
}

// The districts that don't fade. It isn't told where she woke.
pub fn Day.districts_left(self, country: Country) -> List<Cell> {
  // One fades just when it's crossed out, or some tick would be false had she woken there.
  claim every cell: Cell {
    result.has(cell)
      == (country.cells().has(cell)
        and not @crossed_out.has(cell)
        and every tick in @ticks() { could_see(country, cell, tick.offset, tick.sight) })
  }

  candidates(country, @ticks()).filter(cell => not @crossed_out.has(cell))
}
