// Grows a cherry tree, and prints it as an SVG picture. Its one argument, if any, is the seed.

import lsystem { Generation }
import markup
import ./cherry { Part }

data Turtle { x: F64 = 0.0, y: F64 = 0.0, degrees: F64 = 0.0 }

fn Turtle.advance(edit self, length: F64) {
  @x += length * @degrees.to_radians().sin()
  @y -= length * @degrees.to_radians().cos()
}

fn Turtle.point(self) -> Text { "{@x.to_fixed(1)},{@y.to_fixed(1)}" }

fn Turtle.dot(self, color: Str) -> Html {
  "<circle cx='{@x.to_fixed(1)}' cy='{@y.to_fixed(1)}' r='4' fill='{color}' fill-opacity='0.8'/>"
}

fn picture(tree: Generation<Part>) -> Html {
  var turtle = Turtle {}, forks = List<Turtle>(), wood = List<Html>(), crown = List<Html>()
  for token in tree.tokens() {
    match token {
      :open => forks.push(turtle)
      :close => turtle = forks.pop() else panic("a generation's brackets are balanced")
      :symbol(:turn(degrees)) => turtle.degrees += degrees
      :symbol(:limb(limb)) => {
        base = turtle.point()
        turtle.advance(limb.length)
        width = (0.8 * F64(limb.load).sqrt()).to_fixed(1)
        wood.push("<polyline points='{base} {turtle.point()}' stroke-width='{width}'/>")
      }
      :symbol(:bud(_) | :leaf) => crown.push(turtle.dot("#7fae5a"))
      :symbol(:blossom) => crown.push(turtle.dot("#f29bb8"))
    }
  }

  """
    <svg xmlns="http://www.w3.org/2000/svg" viewBox="-350 -520 700 520" width="1050" height="780">
    <g stroke="#4a3328" stroke-linecap="round">{wood}</g>
    {crown}
    </svg>
    """
}

fn seed_argument() -> Int? {
  match Env.args() {
    [] => 1
    [seed] => seed.to_int()
    else => none
  }
}

fn main() -> u8 {
  seed = seed_argument() else {
    Log.line("usage: main [SEED]")
    return 2
  }

  // The rules can differ from one step to the next, as the seasons do here.
  var growth = cherry.seedling(seed)
  for _ in 0..26 { growth.step(cherry.grow) }
  for _ in 0..13 { growth.step(cherry.bloom) }

  Console.print(picture(growth.latest()).text())
  0
}
