// Lets the tests write a sequence as the textbooks do, with one character for each symbol.

import lsystem { Generation, Growth, Rewrite, Sequence, Site, Token }

pub fn parse(text: Str) -> Sequence<Char> {
  var tokens = List<Token<Char>>()
  for letter in text.chars {
    tokens.push(match letter {
      '[' => :open
      ']' => :close
      else => :symbol(letter)
    })
  }

  Sequence.from_tokens(tokens) catch e { panic("{e}") }
}

pub fn spell(generation: Generation<Char>) -> Text { "{generation}".replace(" ", "") }

pub fn start(text: Str, size_limit: Size = 1000, seed: Int = 0) -> Growth<Char> {
  Growth.new(parse(text), size_limit, seed) catch e { panic("{e}") }
}

// The rule that replaces one letter, and keeps the others.
pub fn replacing(site: Site<Char>, letter: Char, replacement: Str) -> Rewrite<Char> {
  if site.symbol == letter { :replace(parse(replacement)) } else { :keep }
}

// Returns a symbol's number of each kind.
pub fn numbers(site: Site<Char>, label: Int = 0) -> (F64, Int?, F64) {
  (site.fraction(label), site.whole_number(label, 0, Int.max_value()), site.bell_curve(label))
}

// Takes some steps, and returns the text of each new generation.
pub fn grow(
  edit growth: Growth<Char>,
  steps: Int,
  rules: fn(Site<Char>) -> Rewrite<Char>,
) -> List<Text> {
  var texts = List<Text>()
  for _ in 0..steps {
    growth.step(rules)
    texts.push(spell(growth.latest()))
  }

  texts
}

// The rule that replaces any symbol with a or b, as by the toss of a coin.
pub fn toss(_site: Site<Char>) -> Rewrite<Char> {
  :one_of([(1.0, :replace(parse("a"))), (1.0, :replace(parse("b")))])
}

// Returns the indexes in generation `number` of what came from `index` in generation `own`.
pub fn descendants(growth: Growth<Char>, own: Int, index: Int, number: Int) -> List<Int>? {
  site = growth.generation(own)?.site(index) else panic("there's a symbol there")
  (try site.descendants(number)).map(descendant => Int(descendant.index))
}
