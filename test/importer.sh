#!/bin/sh
# A program that imports the package proves its generic code again, for its own symbols and rules.
# This checks that it can, even with floats and Maps, and rules that count, print, fail or panic.

set -eu
package=$PWD
program=$(mktemp -d)
trap 'rm -rf "$program"' EXIT
cd "$program"

stet new . tool empty
stet add "$package" plants/lsystem
cat > src/main.stet <<'STET'
import plants/lsystem { Growth, Rewrite, Sequence, Site }

type Part = bud(Int) | stem | leaf
data Note { pitch: F64, marks: Map<Text, Int> = Map() }
data TooLong {}

fn rules(site: Site<Part>) -> Rewrite<Part> {
  match site.symbol {
    :bud(age) => :replace(Sequence<Part>([:stem]).branch([:leaf]).then([:bud(age + 1)]))
    :leaf if site.toward_root()?.ahead()?.symbol == :stem => :one_of([(3.0, :keep), (1.0, :cut)])
    else => :keep
  }
}

// These claims rest on the package's own.
fn grow(edit growth: Growth<Part>) {
  claim if succeeds { growth.latest().number == (old growth).latest().number + 1 }

  growth.step(rules)
}

fn age(site: Site<Part>) -> Int {
  claim never panics
  claim result == site.generation.number

  site.ancestors().size
}

fn buds_at(growth: Growth<Part>, number: Int) -> Int? {
  claim never panics

  trial = try growth.trial(number)
  first = try trial.generation(0)?.site(0)
  (try first.descendants(number)).count(site => site.symbol is :bud(_))
}

fn prune(edit growth: Growth<Note>, index: Int) -> Bool {
  claim never panics
  claim result == ((old growth).latest().site(index) is not none)
  claim growth.latest().number == (old growth).latest().number

  growth.cut(index) catch _ { return false }
  true
}

fn roll(site: Site<Note>) -> Int? {
  claim result is some(number) and 1 <= number <= 6

  site.whole_number(0, 1, 6)
}

fn compose() {
  motif = Sequence([Note { pitch: 1.0 }])
  var growth = Growth.new(motif.graft(motif), size_limit: 100), asked = 0
  growth.step(site => {
    asked += 1
    if asked > 9 { fail TooLong {} }
    higher = site.toward_tips_where(note => note.pitch > site.symbol.pitch)
    Console.print("{higher.size} {roll(site) else 0} {site.fraction(0)} {site.bell_curve(0)}")
    if higher.is_empty() { :keep } else { :cut_after(motif.join(motif)) }
  })

  Console.print("{prune(edit growth, 0)}")
}

fn main() {
  var growth = Growth.new(Sequence<Part>([:bud(0)]), size_limit: 100)
  grow(edit growth)
  Console.print("{age(growth.latest().sites()[0])}")
  Console.print("{buds_at(growth, 1) else 0}")
  compose()
}
STET

stet check --fix
stet prove
