// The shapes of the trees, above and below the ground. Places are measured in cells, from the top
// left corner of the soil, so the sky has negative heights.
import math { tau }
import random { Rng }
import shading { Vec2, direction, mix, vec2 }
import ./rules/cell { TreeId }

const up: F32 = -tau / 4
const down: F32 = tau / 4

// A short, tapering piece of a branch or a root. `along` is how far it is from the trunk's foot.
pub data Limb { from: Vec2, to: Vec2, from_radius: F32, to_radius: F32, along: F32, tree: TreeId }

// The growing end of a branch or a root, which has `left` cells still to go.
data Shoot { at: Vec2, angle: F32, radius: F32, left: F32, along: F32 = 0, since_fork: F64 = 0 }

// How a shoot grows: the direction that it leans in, and how much it leans, wanders and forks.
// `vigor` is the most that a fork has left to grow, as a share of what its parent has, and
// nothing forks within `bare` of the ground.
data Habit { toward: F32, lean: F32, wander: F32, forking: F64, spread: F32, vigor: F32, bare: F32 }

const root_habit = Habit {
  toward: down,
  lean: 0.012,
  wander: 0.27,
  forking: 0.14,
  spread: 0.85,
  vigor: 0.62,
  bare: 9,
}

const crown_habit = Habit {
  toward: up,
  lean: 0.008,
  wander: 0.16,
  forking: 0.13,
  spread: 0.62,
  vigor: 0.95,
  bare: 47,
}

const limb_length: F32 = 4
const twig_radius: F32 = 0.22

pub fn foot_of(tree: TreeId) -> Vec2 { vec2(F32(cell.trunk_column(tree)), 0) }
pub fn nearest_tree(x: F32) -> TreeId { u8(((x - 12) / 250).to_int_clamped(0, 3)) }

// The tree that's at a place above the ground, or near enough for a tap.
pub fn tree_at(at: Vec2) -> TreeId? {
  tree = nearest_tree(at.x)
  if -175 < at.y < 0 and (at.x - foot_of(tree).x).abs() < 98 { tree } else { none }
}

pub fn roots(tree: TreeId, edit rng: Rng) -> List<Limb> {
  var shoots = List<Shoot>()
  for k in 0..5 {
    side = F32(k) - 2
    angle = down - side * 0.6 + between(edit rng, -0.12, 0.12)
    left = between(edit rng, 135, 160) - side.abs() * 19
    shoots.push(Shoot { at: foot_of(tree) + vec2(side * 1.4, 0), angle, radius: 3.6, left })
  }

  grow(shoots, root_habit, tree, edit rng)
}

// An almond tree is pruned to a vase: a short trunk, and a few boughs that fan out from it.
pub fn crown(tree: TreeId, edit rng: Rng) -> List<Limb> {
  foot = foot_of(tree)
  fork = foot + vec2(between(edit rng, -4, 4), between(edit rng, -38, -32))
  var shoots = List<Shoot>()
  for k in 0..5 {
    angle = up + (F32(k) - 2) * 0.47 + between(edit rng, -0.1, 0.1)
    shoots.push(Shoot { at: fork, angle, radius: 3.2, left: between(edit rng, 96, 106), along: 32 })
  }

  trunk = Limb { from: foot, to: fork, from_radius: 6.5, to_radius: 4.6, along: 0, tree }
  grow(shoots, crown_habit, tree, edit rng) + [trunk]
}

fn grow(take shoots: List<Shoot>, habit: Habit, tree: TreeId, edit rng: Rng) -> List<Limb> {
  var limbs = List<Limb>()
  while shoots.pop() is some(shoot) {
    if shoot.left < limb_length { continue }
    var next = shoot.extended(habit, edit rng)
    limbs.push(Limb {
      from: shoot.at,
      to: next.at,
      from_radius: shoot.radius,
      to_radius: next.radius,
      along: shoot.along,
      tree,
    })

    // A fork gets likelier with each limb, which spaces them more evenly than chance would.
    if shoot.at.y.abs() > habit.bare and rng.chance(min(habit.forking * next.since_fork, 1)) {
      next.since_fork = 0
      shoots.push(next.fork(habit, edit rng))
    }

    shoots.push(next)
  }

  limbs
}

fn Shoot.extended(self, habit: Habit, edit rng: Rng) -> Shoot {
  var angle = mix(@angle, habit.toward, habit.lean) + between(edit rng, -1, 1) * habit.wander

  // Neither a root nor a bough crosses the surface of the ground.
  if (@at + direction(angle) * 14).y * habit.toward < 6 { angle = mix(angle, habit.toward, 0.3) }

  Shoot {
    at: @at + direction(angle) * limb_length,
    angle,
    radius: mix(@radius, twig_radius, min(1.7 * limb_length / @left, 1)),
    left: @left - limb_length,
    along: @along + limb_length,
    since_fork: @since_fork + 1,
  }
}

fn Shoot.fork(self, habit: Habit, edit rng: Rng) -> Shoot {
  turn = habit.spread * between(edit rng, 0.6, 1.2)
  Shoot {
    ..self,
    angle: if rng.chance(0.5) { @angle + turn } else { @angle - turn },
    radius: mix(@radius, twig_radius, 0.45),
    left: @left * between(edit rng, 0.5, 1) * habit.vigor,
  }
}

pub fn between(edit rng: Rng, low: F32, high: F32) -> F32 { mix(low, high, F32(rng.float())) }
