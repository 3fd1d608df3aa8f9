// The range of disagreement that someone would like, and what they may be told of a count.
//
// A count of 0 says that the other person's ranking is your own, and the highest says that it's
// your own reversed. So outside a trial, neither can be told from the count next to it.

// From `low` to `high` opposite pairs, including both.
pub data Range { low: Int, high: Int } where 0 <= low <= high

pub fn Range.has(self, count: Int) -> Bool { @low <= count <= @high }

pub fn Range.covers(self, other: Range) -> Bool {
  claim result == every count in other.low..=other.high { @low <= count <= @high }

  @low <= other.low and other.high <= @high
}

// What may be said of a count, out of `pairs`, to someone who isn't the other's partner.
pub fn blurred(count: Int, pairs: Int) -> Range {
  claim if pairs >= 3 and 0 <= count <= pairs {
    result.has(count) and result.high - result.low <= 1 and result.high > 0 and result.low < pairs
  }

  claim if 1 < count < pairs - 1 { result.low == count and result.high == count }
  claim never panics

  if count <= 1 { return Range { low: 0, high: 1 } }
  if pairs > 0 and count >= pairs - 1 { return Range { low: pairs - 1, high: pairs } }
  Range { low: count, high: count }
}

// Nothing that's said of a count means only "the same as yours", or only "the reverse of yours".
pub proof fn extremes_look_like_their_neighbors(pairs: Int) {
  require pairs >= 3
  claim blurred(0, pairs) == blurred(1, pairs)
  claim blurred(pairs, pairs) == blurred(pairs - 1, pairs)
}

// A range that ended between two counts that are blurred together would tell them apart, by who it
// does and doesn't suggest.
pub fn Range.is_allowed(self, pairs: Int) -> Bool {
  @high <= pairs and @low != 1 and @high != 0 and @low != pairs and @high != pairs - 1
}

// Counts that look the same get the same answer from every range that can be chosen.
pub proof fn ranges_tell_no_more(range: Range, pairs: Int, count: Int, other: Int) {
  require range.is_allowed(pairs) and 0 <= count <= pairs and 0 <= other <= pairs
  claim if blurred(count, pairs) == blurred(other, pairs) { range.has(count) == range.has(other) }
}

// A slider's steps go from 1 to `pairs - 1`, and each of those two stands for both of its counts.
pub fn from_steps(low: Int, high: Int, pairs: Int) -> Range {
  require 1 <= low <= high < pairs and pairs >= 3
  claim result.is_allowed(pairs) and result.has(low) and result.has(high)

  Range { low: blurred(low, pairs).low, high: blurred(high, pairs).high }
}

pub fn Range.label(self) -> Text {
  if @low == @high { "{@low}" } else { "{@low}–{@high}" }
}
