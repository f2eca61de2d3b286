// The symbols and rules of a cherry tree.

import lsystem { Growth, Rewrite, Sequence, Site }

// A limb's `load` is the number of tips that it carries, as far as it has heard.
pub data Limb { length: F64, load: Int = 1, has_sap: Bool = false }

pub type Part =
  | bud(F64)  // It holds the length of the limb that it will grow.
  | limb(Limb)
  | turn(F64)  // This is in degrees, clockwise.
  | leaf
  | blossom

pub fn seedling(seed: Int) -> Growth<Part> {
  Growth.new(
    Sequence<Part>([:limb(Limb { length: 50.0 }), :bud(70.0)]),
    size_limit: 100_000,
    seed: seed,
  )
}

// Buds grow, and the weak ones sometimes die.
pub fn grow(site: Site<Part>) -> Rewrite<Part> {
  match site.symbol {
    :bud(length) if length < 11.0 => :replace(Sequence([:leaf]))
    :bud(length) => :one_of([
      (2.0, :replace(fork(length, bend: 12.0, side: -38.0))),
      (2.0, :replace(fork(length, bend: -14.0, side: 34.0))),
      (1.0, :replace(fork(length, bend: -22.0, side: 24.0))),
      (if length < 30.0 { 0.5 } else { 0.0 }, :cut),
    ])
    :limb(limb) => :replace(Sequence([:limb(Limb { ..limb, load: load_on(site) })]))
    :turn(_) | :leaf | :blossom => :keep
  }
}

fn fork(length: F64, bend: F64, side: F64) -> Sequence<Part> {
  Sequence<Part>([:limb(Limb { length })])
    .branch([:turn(side), :bud(length * 0.72)])
    .then([:turn(bend), :bud(length * 0.85)])
}

// The load travels toward the root, by one limb in each generation.
fn load_on(site: Site<Part>) -> Int {
  above = site.toward_tips_where(part => part is not :turn(_))
  max(1, above.sum(tip => if tip.symbol is :limb(limb) { limb.load } else { 1 }))
}

// Sap rises by one limb in each generation, and the leaves that it reaches may flower.
pub fn bloom(site: Site<Part>) -> Rewrite<Part> {
  match site.symbol {
    :limb(limb) if is_fed(site) => :replace(Sequence([:limb(Limb { ..limb, has_sap: true })]))
    :leaf if is_fed(site) => :one_of([(1.0, :replace(Sequence([:blossom]))), (1.0, :keep)])
    else => :keep
  }
}

fn is_fed(site: Site<Part>) -> Bool {
  below = site.toward_root_where(part => part is :limb(_)) else return true  // It's the trunk.
  below.symbol is :limb(limb) and limb.has_sap
}
