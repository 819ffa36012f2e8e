// How two partners agree on a price. Roots and tips bargain by the same rule, so either can be the
// one who sells.

pub const most_grains = 65_535

// What a root, a tip or a crumb of soil holds, in whole grains.
pub data Purse { sugar: u16 = 0, phosphorus: u16 = 0 }

// Everyone lives as if it had this much more phosphorus than it holds, so even a last grain has a
// price.
const reserve = 12

// How well off a partner is. It needs both goods, so the scarcer one is worth more to it.
pub spec fn welfare(purse: Purse) -> Int { worth(purse.sugar, purse.phosphorus) }
pub spec fn worth(sugar: Int, phosphorus: Int) -> Int { sugar * (phosphorus + reserve) }

// The most sugar that it would give for one more grain of phosphorus.
pub fn Purse.bid(self) -> u32 {
  claim worth(@sugar - result, @phosphorus + 1) >= welfare(self)
  claim worth(@sugar - result - 1, @phosphorus + 1) < welfare(self)

  u32(@sugar) / (u32(@phosphorus) + reserve + 1)
}

// The least sugar that it would take for one grain of its phosphorus. Nothing is given away.
pub fn Purse.ask(self) -> u32 {
  claim worth(@sugar + result, @phosphorus - 1) > welfare(self)
  claim worth(@sugar + result - 1, @phosphorus - 1) <= welfare(self)

  u32(@sugar) / (u32(@phosphorus) + reserve - 1) + 1
}

// Sells one grain of phosphorus, at a rate halfway between the ask and the bid. Returns false if
// there's no deal.
pub fn sell(edit seller: Purse, edit buyer: Purse) -> ignorable Bool {
  spec ask = old seller.ask()
  spec bid = old buyer.bid()
  spec rate = (ask + bid) / 2

  // They trade whenever the seller has a grain, their limits overlap, and it has room for the pay.
  claim result
    == (old seller.phosphorus > 0 and ask <= bid and old seller.sugar + bid <= most_grains)
  claim if not result { seller == old seller and buyer == old buyer }

  // One whole grain goes one way, and whole grains go the other, at a rate that both accept.
  claim if result { seller.phosphorus == old seller.phosphorus - 1 }
  claim if result { buyer.phosphorus == old buyer.phosphorus + 1 }
  claim if result { seller.sugar == old seller.sugar + rate }
  claim if result { buyer.sugar == old buyer.sugar - rate }
  claim if result { 1 <= ask <= rate <= bid }

  // Whatever the limits say, a trade never leaves either side worse off.
  claim welfare(seller) >= welfare(old seller)
  claim welfare(buyer) >= welfare(old buyer)

  (least, most) = (seller.ask(), buyer.bid())
  if seller.phosphorus == 0 or least > most or u32(seller.sugar) + most > most_grains {
    return false
  }

  price = u16((least + most) / 2)
  seller = Purse { sugar: seller.sugar + price, phosphorus: seller.phosphorus - 1 }
  buyer = Purse { sugar: buyer.sugar - price, phosphorus: buyer.phosphorus + 1 }
  true
}

// Whether both sides accept this pay for so many grains. It's no less than the seller asks for that
// many, and no more than the buyer bids, and it leaves neither worse off. No grains means no pay.
pub spec fn is_agreed(grains: Int, pay: Int, seller: Purse, buyer: Purse) -> Bool {
  0 <= grains <= grains * seller.ask() <= pay <= grains * buyer.bid()
    and worth(seller.sugar + pay, seller.phosphorus - grains) >= welfare(seller)
    and worth(buyer.sugar - pay, buyer.phosphorus + grains) >= welfare(buyer)
}

spec fn is_sale(seller: Purse, buyer: Purse, seller_was: Purse, buyer_was: Purse) -> Bool {
  (grains, pay) = (seller_was.phosphorus - seller.phosphorus, seller.sugar - seller_was.sugar)
  buyer.phosphorus == buyer_was.phosphorus + grains
    and buyer.sugar == buyer_was.sugar - pay
    and is_agreed(grains, pay, seller_was, buyer_was)
}

// Sells a grain at a time, so the rate moves as each side's scarcity does. Returns false if there's
// no deal at all.
pub fn sell_up_to(grains: u16, edit seller: Purse, edit buyer: Purse) -> Bool {
  claim is_sale(seller, buyer, old seller, old buyer)
  claim old seller.phosphorus - seller.phosphorus <= grains
  claim result == (seller.phosphorus < old seller.phosphorus)

  for sold in 0..grains {
    // The ask only rises and the bid only falls, so each rate lies between the opening ones.
    invariant seller.ask() >= old seller.ask() and buyer.bid() <= old buyer.bid()

    if not sell(edit seller, edit buyer) { return sold > 0 }
  }

  grains > 0
}

// Moves phosphorus that isn't being sold, as when a tip digs it out of the soil. Returns false if
// none moved.
pub fn hand_over(edit from: Purse, edit to: Purse, most: u16) -> Bool {
  grains = min(min(most, from.phosphorus), most_grains - to.phosphorus)
  from.phosphorus -= grains
  to.phosphorus += grains
  grains > 0
}
