// One tick, as each tip and each cell sees it. They all work from how things stood before the tick,
// so the GPU can run them at the same time.
import ./cell { Cell }
import ./dealing
import ./dice { Dice }
import ./growing
import ./hearsay
import ./news
import ./spade
import ./steering
import ./sunlight { Light }
import ./tip { Tip, meet }
import ./lattice { Way }

// Many tips may want one cell, which attends to the one with the highest ticket. A ticket has its
// tip's number in the low bits, and a random rank above them. Spores rank lowest.
pub const most_tips = 1 << 17

pub fn ticket(k: u32, tip: Tip, tick: u32) -> u32 {
  claim never panics

  var dice = Dice.new(k, tick *% 4)
  rank = if tip.errand == :spore { 1 + dice.below(1024) } else { 2048 + dice.below(16_384) }
  rank * most_tips + k % most_tips
}

// `tickets` has the highest ticket at each cell, or 0, and `crowds` has how many tips are there.
pub data Round { tips: [Tip], cells: [Cell], tickets: [u32], crowds: [u32], tick: u32 }

// The number of the tip that a cell attends to, or -1.
pub inline fn Round.winner(self, place: Int) -> Int {
  best = @tickets.get(place) else 0
  if best == 0 { -1 } else { Int(best % most_tips) }
}

pub data Meeting { tip: Tip, cell: Cell, is_busy: Bool }

// A tip and its cell both work this out, with the same dice, and each keeps its own half.
pub inline fn Round.meeting(self, visitor: Tip) -> Meeting {
  place = visitor.target()
  var tip = visitor, here = cell.at(@cells, place), dice = Dice.new(place, @tick *% 4 +% 1)
  is_busy = meet(edit tip, edit here, @crowds.get(Int(place)) else 0, edit dice)
  Meeting { tip, cell: here, is_busy }
}

pub inline fn Round.is_heard(self, k: Size) -> Bool {
  tip = @tips.get(k) else return false
  Int(tip.target()) < @cells.size and @winner(Int(tip.target())) == k
}

// A tip's half of its meeting, if it has one.
pub inline fn Round.tip_after_meeting(self, k: Size) -> (Tip, Bool) {
  tip = @tips.get(k) else Tip { at: 0 }
  if not @is_heard(k) { return (tip, false) }
  met = @meeting(tip)
  (met.tip, met.is_busy)
}

// A cell's half of its meeting, if it has one.
pub inline fn Round.cell_after_meeting(self, place: Size) -> Cell {
  if @tips.get(@winner(place)) is some(tip) and Int(tip.target()) == place {
    return @meeting(tip).cell
  }

  @cells.get(place) else Cell {}
}

pub inline fn Round.next_tip(self, k: Size, roots: [u32]) -> Tip {
  spec met = @tip_after_meeting(k).0
  spec has_dealt = @tip_after_meeting(k).1
  claim never panics
  claim dealing.keeps_its_purse(result, met, @cells)
  claim if has_dealt { result == met }

  (heard, is_busy) = @tip_after_meeting(k)
  var tip = heard, dice = Dice.new(u32.wrap(k), @tick *% 4 +% 2)
  if not is_busy { steering.steer(edit tip, @cells, roots, edit dice) }
  tip
}

pub inline fn Round.next_cell(self, place: Size, light: Light) -> Cell {
  spec met = @cell_after_meeting(place)
  claim never panics
  claim dealing.only_weathers(result, met, light)
  claim growing.nothing_is_new(result, met)
  claim growing.has_no_dead_tie(result, u32.wrap(place), @cells)
  claim hearsay.knows_honestly(result, @cells.get(place) else Cell {}, u32.wrap(place), @cells)
  claim every way: Way { hearsay.has_heard(result, u32.wrap(place), way, @cells) }
  claim if result.is_on_sale { sunlight.is_shaded_root(result, light) }

  var here = @cell_after_meeting(place), dice = Dice.new(u32.wrap(place), @tick *% 4 +% 3)
  sunlight.shine(edit here, light, edit dice)
  here.thread.wither()
  spade.fill_in(edit here, @tick)
  here.crowd = u8(min(@crowds.get(place) else 0, 255))
  news.listen(edit here, u32.wrap(place), @cells)
  here
}
