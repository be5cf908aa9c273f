// Random knives, whose paths can be written in many ways. Lengths are in tenths of a micrometre, so
// that a point can be just halfway between two whole ones.
import random { Rng }
import ./geometry { Point }

// `options` is what an arc has before its end.
data Command { letter: Text, points: List<Point>, options: Text = "" }

// The sharp edge runs from left to right, and the back returns below it.
pub type Knife { edge: List<Command>, back: List<Command> }

pub fn Knife.new(edit rng: Rng) -> Knife {
  grain = rng.choice([1000, 1000, 100, 5]) else panic("there's a choice")
  reach = rng.choice([100_000, 90_000_000]) else panic("there's a choice")
  start = Point(rng.below(reach).round_up(grain), -rng.below(reach).round_up(grain))
  var edge: List<Command> = [Command { letter: "M", points: [start] }], at = start
  for _ in 0..4 {
    for step in random_stretch(edit rng, grain) {
      edge.push(Command { ..step, points: step.points.map(point => point.plus(at)) })
      at = at.plus(step.end())
    }
  }

  back: List<Command> = [
    Command { letter: "V", points: [Point(at.x, start.y + 900_000)] },
    Command { letter: "H", points: [start.plus(Point(0, 900_000))] },
    Command { letter: "V", points: [start.plus(Point(0, 5 * rng.below(14)))] },
  ]

  Knife { edge, back }
}

// Each command's points count from where the one before it ends.
fn random_stretch(edit rng: Rng, grain: Int) -> List<Command> {
  [a, b, c] = List.filled_by(3, i => {
    Point(
      (i * 100_000 + 50_000 + rng.below(50_000)).round_up(grain),
      (rng.below(60_000) - 30_000).round_up(grain),
    )
  }) else panic("there are three")

  across = Point(2 * a.x, 0)
  match rng.below(7) {
    0 => [Command { letter: "L", points: [c] }]
    1 => [Command { letter: "Q", points: [a, b] }, Command { letter: "T", points: [c] }]
    2 => [Command { letter: "C", points: [a, b, c] }, Command { letter: "S", points: [b, c] }]
    3 => [Command { letter: "A", points: [b], options: "{spelled(c.x)},20 {rng.below(90)} 0 1" }]
    // Half an ellipse is the arc that a slight error moves the most.
    4 => [
      Command { letter: "A", points: [across], options: "{spelled(a.x)},{spelled(4 * c.x)} 0 0 1" },
    ]
    // This curve needs exactly twenty straight edges, so a slight error can make it one more.
    5 => [Command { letter: "Q", points: [Point(a.x, -120_000), across] }]
    // These two points are just on the limit for counting as one.
    else => [
      Command { letter: "H", points: [across] },
      Command { letter: "H", points: [Point(55, 0)] },
    ]
  }
}

fn Command.end(self) -> Point { @points[@points.size - 1] }

pub fn Knife.outline(self, edit rng: Rng) -> Text { spell(@edge + @back, edit rng) + "Z" }
pub fn Knife.sharp(self, edit rng: Rng) -> Text { spell(@edge, edit rng) }

// Returns it with the end of its first line or curve moved by just over a micrometre.
pub fn Knife.changed(self) -> Knife {
  var other = self
  edit points = other.edge[1].points
  points[points.size - 1].x += 11
  other
}

// Each command is absolute or relative, at random.
fn spell(commands: [Command], edit rng: Rng) -> Text {
  var path = "", at = Point(0, 0)
  for command in commands {
    (letter, origin) = if rng.below(2) == 0 {
      (command.letter, Point(0, 0))
    } else {
      (command.letter.lower_ascii(), at)
    }

    path.add("{letter}{command.options}")
    for point in command.points {
      if command.letter != "V" { path.add(" {spelled(point.x - origin.x)}") }
      if command.letter != "H" { path.add(" {spelled(point.y - origin.y)}") }
    }

    at = command.end()
  }

  path
}

type Millimetres = Decimal(4)

fn spelled(length: Int) -> Text { Millimetres.units(length).text() }
