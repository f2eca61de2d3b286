import lsystem { Growth, Rewrite, Site, TooLarge }
import ./letters { grow, parse, replacing, spell, start }

// % is cut, ! is cut and leaves a stump, and A grows.
fn rules(site: Site<Char>) -> Rewrite<Char> {
  match site.symbol {
    '%' => :cut
    '!' => :cut_after(parse("s[t]"))
    else => replacing(site, 'A', "AA")
  }
}

fn pruned(text: Str) -> Text {
  var growth = start(text)
  growth.step(rules)
  spell(growth.latest())
}

test "a cut removes the rest of its branch, and nothing else" {
  expect pruned("a[b%c[d]e][f]g") == "a[b][f]g"
  expect pruned("a[b[c]%d[e%]]f") == "a[b[c]]f"
}

test "a cut on the main axis removes all that follows" {
  expect pruned("a[b]%[c]d") == "a[b]"
  expect pruned("%a") == ""
}

test "a cut can leave a stump" { expect pruned("a[!b[c]]d") == "a[s[t]]d" }

test "a branch with no symbols left loses its brackets" {
  expect pruned("a[%b][[%][%c]]d") == "ad"

  var growth = start("a[b][c]")
  expect grow(edit growth, 1, site => replacing(site, 'b', each("", "[]"))) == ["a[c]"]
}

test "the rules aren't asked about what's cut off" {
  var growth = start("a[%b[c]]d"), asked = ""
  growth.step(site => {
    asked.push_char(site.symbol)
    rules(site)
  })

  expect asked == "a%d"
}

test "what's cut off is still context for the other rules of that step" {
  var growth = start("a%b")
  expect grow(edit growth, 1, site => {
    if site.ahead()?.ahead()?.symbol == 'b' { :replace(parse("y")) } else { rules(site) }
  }) == ["y"]
}

test "the start loses its empty branches, and the limit and parents go by what's left" {
  given = parse("[[]]A[B[]]C")
  expect Growth.new(given, size_limit: 4) fails TooLarge { size_limit: 4 }

  var growth = Growth.new(given, size_limit: 5)
  expect spell(growth.latest()) == "A[B]C"
  growth.step(_ => :keep)
  expect growth.generation(0).map(spell) == "A[B]C" and spell(growth.latest()) == "A[B]C"
  expect growth.latest().site(4)?.parent()?.index == 4
}

test "a start without symbols fits a limit of 0" {
  growth = Growth.new(parse(each("", "[]", "[[][]][]")), size_limit: 0)
  expect growth.latest().number == 0 and growth.latest().tokens().is_empty()
}

test "what's pruned doesn't count toward the limit" {
  var exact = start("AAAAAAA[[%A]]", size_limit: 14), short = start("AAAAAAA[[%A]]", size_limit: 13)
  expect grow(edit exact, 1, rules) == ["A".repeat(14)]
  expect short.step(rules) fails TooLarge { size_limit: 13 }
}

test "neither a stump of empty branches nor bad weights that are cut off refuse a step" {
  var growth = start("A[BC]D", size_limit: 6)
  expect grow(edit growth, 1, site => match site.symbol {
    'B' => :cut_after(parse("[[]]"))
    'C' => :one_of([(-1.0, :keep)])
    else => :keep
  }) == ["AD"]

  expect growth.latest().site(1)?.parent()?.index == 5
}
