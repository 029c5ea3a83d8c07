// How long a lane is, and how long it used to be.

pub const max_length = 60

// How many trolleys fit in a lane. A lane of length 0 is closed.
pub type Length = Int where 0 <= it <= max_length, "Enter a length from 0 to 60 trolleys."

pub data EarlierLength { until: Moment, length: Length }

// A lane remembers its earlier lengths, oldest first. Otherwise shortening it would make last
// week's loads overflow.
pub data Lengths { current: Length, earlier: List<EarlierLength> = [] }

pub fn Lengths.at(self, moment: Moment) -> Length {
  // A lane that was never changed has always had its length. `change` says what the rest have.
  claim if @earlier.is_empty() { result == @current }

  @earlier.first_where(it => moment < it.until)?.length else @current
}

pub proof fn Lengths.stays_the_same(self, from: Moment, to: Moment) {
  require from <= to and every it in @earlier { not (from < it.until <= to) }
  claim @at(from) == @at(to)
}

pub fn Lengths.change(edit self, length: Length, since: Moment) {
  claim @current == length
  claim every moment: Moment {
    @at(moment) == if moment < since { (old self).at(moment) } else { length }
  }

  // If the clock has been put back, an earlier length would otherwise outlast this change.
  @earlier = @earlier.map(it => EarlierLength { ..it, until: min(it.until, since) })
  if length == @current { return }
  @earlier.push(EarlierLength { until: since, length: @current })
  @current = length
}
