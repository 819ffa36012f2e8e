// The figures for a card. One loop reads them all from the GPU, so they're from the same tick.
import gpu
import shading { Vec2 }
import ./books/account { Deal }
import ./books/statement { Statement }
import ./look/grains { Grain }
import ./look/lens { knot }
import ./rules/cell { TreeId }
import ./rules/tip { Tip }
import ./rules/trade { Purse }
import ./world { World }

pub type Reading = tree(TreeId, Statement) | root(RootReading) | tip(Tip)

// `tick` is the last that the market has had.
pub data RootReading { tree: TreeId, purse: Purse, last_deal: Deal?, tick: u32 }

// A reading of a root or a tip, and where that's drawn. A spore isn't drawn anywhere.
pub data Sighting { reading: Reading, at: Vec2? }

pub fn of_root(number: u32, world: World) -> gpu.Value<Sighting?> {
  (accounts, cells) = (world.books.accounts.items(), world.market.cells.items())
  tick = world.market.tick -% 1
  just_one(() => {
    account = try accounts.get(Int(number))
    purse = (try cells.get(account.place)).purse
    root = RootReading { tree: account.tree, purse, last_deal: account.last_deal, tick }
    Sighting { reading: :root(root), at: knot(cells, u32.wrap(account.place)) }
  })
}

pub fn of_tip(number: u32, world: World, grains: gpu.Buffer<Grain>) -> gpu.Value<Sighting?> {
  tips = world.market.tips.items()
  just_one(() => {
    grain = try grains.items().get(Int(number))
    tip = try tips.get(Int(number))
    Sighting { reading: :tip(tip), at: if grain.is_awake() { grain.at } else { none } }
  })
}

// Works out one thing on the GPU, so that no more than that has to be read back.
inline fn just_one(look: fn() -> Sighting?) -> gpu.Value<Sighting?> {
  nothing: Sighting? = none
  gpu.reduce(1, nothing, (a, b) => if a is none { b } else { a }, _ => look())
}
