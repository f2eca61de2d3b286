import lsystem { Rewrite, Site }
import ./letters { grow, parse, start }

// Returns what `look` sees from each symbol, as in "B:A C:-".
fn survey(text: Str, look: fn(Site<Char>) -> Text) -> Text {
  growth = start(text)
  growth.latest().sites().map(site => "{site.symbol}:{look(site)}").join(" ")
}

fn name(site: Site<Char>?) -> Text { site.map(found => "{found.symbol}") else "-" }
fn names(sites: [Site<Char>]) -> Text { sites.map(site => "{site.symbol}").join("") }
fn is_letter(symbol: Char) -> Bool { symbol is 'A'..='Z' | 'a'..='z' }

test "the way to the root never leads into a sibling branch" {
  expect survey("A[BC][D[E]F]G", site => name(site.toward_root())) == "A:- B:A C:B D:A E:D F:D G:A"
  expect survey("[A][[B]C]D", site => name(site.toward_root())) == "A:- B:- C:- D:-"
}

test "the way to the tips leads into each side branch, and never out of one" {
  expect survey("A[BC][D[E]F]G", site => names(site.toward_tips())) == "A:BDG B:C C: D:EF E: F: G:"
  expect survey("A[[B]C][]", site => names(site.toward_tips())) == "A:BC B: C:"
}

test "the way ahead passes over side branches" {
  expect survey("A[BC][D[E]F]G", site => name(site.ahead())) == "A:G B:C C:- D:F E:- F:- G:-"
  expect survey("A[B]", site => name(site.ahead())) == "A:- B:-"
}

test "a rule can look past symbols" {
  text = "A+[-B]+[-[C]]-D"
  expect survey(text, site => name(site.toward_root_where(is_letter)))
    == "A:- +:A -:A B:A +:A -:A C:A -:A D:A"
  expect survey(text, site => names(site.toward_tips_where(is_letter)))
    == "A:BCD +:BCD -:B B: +:CD -:C C: -:D D:"
  expect survey(text, site => name(site.ahead_where(is_letter)))
    == "A:D +:D -:B B:- +:D -:- C:- -:D D:-"
}

// The next two are figure 1.30 in The Algorithmic Beauty of Plants.
test "a signal travels to the tips, one symbol in each step" {
  var growth = start("b[+a]a[-a]a[+a]a")
  expect grow(edit growth, 3, site => {
    is_reached = site.symbol == 'a' and site.toward_root_where(is_letter)?.symbol == 'b'
    if is_reached { :replace(parse("b")) } else { :keep }
  }) == ["b[+b]b[-a]a[+a]a", "b[+b]b[-b]b[+a]a", "b[+b]b[-b]b[+b]b"]
}

test "a signal travels to the root, without entering the branches that it passes" {
  var growth = start("a[+a]a[-a]a[+a]b")
  expect grow(edit growth, 3, site => {
    is_reached =
      site.symbol == 'a' and site.toward_tips_where(is_letter).any(tip => tip.symbol == 'b')
    if is_reached { :replace(parse("b")) } else { :keep }
  }) == ["a[+a]a[-a]b[+a]b", "a[+a]b[-a]b[+a]b", "b[+a]b[-a]b[+a]b"]
}

test "branches may nest deeper than a call stack could go" {
  levels = 100_000
  growth = start("A" + "[".repeat(levels) + "B" + "]".repeat(levels) + "C", size_limit: 1_000_000)
  sites = growth.latest().sites()
  expect names(sites[0].toward_tips()) == "BC" and name(sites[0].ahead()) == "C"
  expect name(sites[1].toward_root()) == "A" and name(sites[2].toward_root()) == "A"
}
