// What a whole tick may do to each tip and each cell, and the proof that it does no more. None of
// this runs.
import ./cell { Cell }
import ./dealing
import ./growing
import ./round { Meeting, Round }
import ./steering
import ./sunlight { Light }
import ./tip { Tip }

// Whether a round could fairly end with these tips and cells. A cell attends to one tip at most,
// and their meeting is fair. Everyone else is left alone.
pub spec fn is_fair(now: Round, tips: [Tip], cells: [Cell], light: Light) -> Bool {
  tips.size == now.tips.size
    and cells.size == now.cells.size
    and every k, was in now.tips {
      place = Int(was.target())
      if place < cells.size and now.winner(place) == k {
        met_fairly(tips[k], was, cells[place], now.cells, light)
      } else {
        dealing.keeps_its_purse(tips[k], was, now.cells)
      }
    }
    and every place, was in now.cells {
      has_a_visitor(now, place) or dealing.only_weathers(cells[place], was, light)
    }
}

spec fn has_a_visitor(now: Round, place: Int) -> Bool {
  now.tips.get(now.winner(place)) is some(tip) and Int(tip.target()) == place
}

// Each side ends the tick with what it got from a fair meeting. A tip that has just traded can't
// give up in the same tick, and lose its pay that way.
spec fn met_fairly(tip: Tip, was: Tip, here: Cell, before: [Cell], light: Light) -> Bool {
  any met: Meeting {
    dealing.is_fair_meeting(met.tip, was, met.cell, cell.at(before, was.target()))
      and dealing.only_weathers(here, met.cell, light)
      and dealing.keeps_its_purse(tip, met.tip, before)
      and (tip.purse == met.tip.purse or tip.purse.phosphorus == was.purse.phosphorus)
  }
}

pub proof fn passes(now: Round, roots: [u32], light: Light, tips: [Tip], cells: [Cell]) {
  require tips.size == now.tips.size, cells.size == now.cells.size
  require every k, tip in tips { tip == now.next_tip(k, roots) }
  require every place, here in cells { here == now.next_cell(place, light) }
  claim is_fair(now, tips, cells, light)
  claim growing.all_is_paid_for(cells, now.cells, tips, now.tips)
  claim if growing.keeps_off_the_margins(now.cells, now.tips) {
    growing.keeps_off_the_margins(cells, tips)
  }

  claim every k, was in now.tips { steering.has_no_shortcut(tips[k], was, now.cells) }
  claim every k, was in now.tips { dealing.holds_on_to_its_load(tips[k], was, now.cells) }
}

pub proof fn roots_are_paid(now: Round, tips: [Tip], cells: [Cell], light: Light) {
  require is_fair(now, tips, cells, light)
  claim every place, was in now.cells {
    lost = was.purse.phosphorus - cells[place].purse.phosphorus
    if lost > 0 and was.is_root() { dealing.found_a_buyer(lost, place, tips, now.tips) }
  }
}
