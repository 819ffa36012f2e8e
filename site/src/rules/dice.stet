// Random numbers that depend on a seed alone, and take only 32-bit arithmetic.

pub data Dice { state: u32 }

// The dice of one thing, such as a tip or a cell, on one occasion.
pub fn Dice.new(thing: u32, occasion: u32) -> Dice { Dice { state: scramble(occasion) ^ thing } }

pub fn Dice.roll(edit self) -> u32 {
  @state = scramble(@state +% 0x9e3779b9)
  @state
}

pub fn Dice.below(edit self, limit: u32) -> u32 {
  require limit > 0
  claim result < limit

  @roll() % limit
}

pub fn Dice.one_in(edit self, odds: u32) -> Bool {
  require odds > 0

  @below(odds) == 0
}

// This is Chris Wellons's lowbias32 hash.
fn scramble(seed: u32) -> u32 {
  a = (seed ^ (seed >> 16)) *% 0x7feb352d
  b = (a ^ (a >> 15)) *% 0x846ca68b
  b ^ (b >> 16)
}

test "neighbors roll evenly" {
  var counts = [0; 4]
  for thing in 0..4000 {
    var dice = Dice.new(u32(thing), 7)
    counts[Int(dice.below(4))] += 1
  }

  expect counts.all(count => 900 < count < 1100)
}
