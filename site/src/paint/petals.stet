// Works out the paths of one bloom. It's about 1,000 units high, and stands on the origin.
import random { Rng }
import ../rules/genes { Form, Look, Streak }
import ./blade { Blade, Point, Stroke, edge }

// A petal's layers of paint, from the bottom up. On a plain petal the marks are the ground, showing
// at the base. On a broken one they're all that's left of the color.
pub data Petal { outline: Text, wash: Text, marks: Text, accents: Text, veins: Text }

// The petals from back to front. The same hand always paints the same picture.
pub fn petals(look: Look, hand: Int) -> List<Petal> {
  var brush = random.new(hand)
  (back, side, front) = blades(look.form)
  [back, back.mirrored(), side, side.mirrored(), front].map(blade => {
    petal(varied(blade, edit brush), look.streak, edit brush)
  })
}

// The left back petal, the left side petal and the front one.
fn blades(form: Form) -> (Blade, Blade, Blade) {
  match form {
    :cup => (
      Blade {
        tip: Point { x: -130, y: -1040 },
        left: edge(-400, -100, -460, -860),
        right: edge(220, -200, 240, -900),
      },
      Blade {
        tip: Point { x: -350, y: -960 },
        left: edge(-540, 20, -580, -600),
        right: edge(60, -300, 40, -840),
      },
      Blade {
        tip: Point { x: 0, y: -920 },
        left: edge(-440, 10, -400, -760),
        right: edge(440, 10, 400, -760),
      },
    )
    :pointed => (
      Blade {
        tip: Point { x: -240, y: -1140 },
        left: edge(-420, -100, -240, -760),
        right: edge(240, -200, 160, -800),
      },
      Blade {
        tip: Point { x: -580, y: -1000 },
        left: edge(-620, 20, -260, -660),
        right: edge(120, -400, -20, -860),
      },
      Blade {
        tip: Point { x: 0, y: -1060 },
        left: edge(-520, -20, -200, -700),
        right: edge(520, -20, 200, -700),
      },
    )
    :parrot => (
      Blade {
        tip: Point { x: -200, y: -1020 },
        left: edge(-420, -100, -560, -860),
        right: edge(240, -200, 260, -960),
        ruffle: 26,
      },
      Blade {
        tip: Point { x: -560, y: -820 },
        left: edge(-480, 40, -680, -420),
        right: edge(60, -300, -40, -900),
        ruffle: 30,
      },
      Blade {
        tip: Point { x: 0, y: -860 },
        left: edge(-420, 10, -520, -800),
        right: edge(420, 10, 520, -800),
        ruffle: 28,
      },
    )
  }
}

fn varied(blade: Blade, edit brush: Rng) -> Blade {
  tip = Point {
    x: blade.tip.x + spread(-40, 40, edit brush),
    y: blade.tip.y + spread(-35, 35, edit brush),
  }

  Blade { ..blade, tip, ruffle_phase: spread(0, 6, edit brush) }
}

fn petal(blade: Blade, streak: Streak?, edit brush: Rng) -> Petal {
  strokes = match streak {
    none => base_blotch(edit brush)
    some(:feathered) => feather(18, 0.72, edit brush)
    some(:flamed) => flame(edit brush) + feather(5, 0.26, edit brush)
    some(:marbled) => marbling(20, edit brush)
  }

  // A plain petal has no streaks to deepen, so it gets a little brushwork of its own.
  accents = if streak is none { marbling(10, edit brush) } else { every_third(strokes, 1) }
  Petal {
    outline: blade.outline(),
    wash: blade.paint(every_third(strokes, 0).map(it => Stroke { ..it, width: it.width * 2.6 })),
    marks: blade.paint(strokes),
    accents: blade.paint(accents.map(it => Stroke { ..it, width: it.width * 0.5 })),
    veins: [-0.75, -0.5, -0.25, 0.0, 0.25, 0.5, 0.75].map(across => blade.vein(across)).join(""),
  }
}

fn every_third(strokes: [Stroke], first: Size) -> List<Stroke> {
  strokes.chunks(3).filter_map(three => three.get(first))
}

fn base_blotch(edit brush: Rng) -> List<Stroke> {
  List.filled_by(9, step => {
    across = F64(step - 4) / 4.4
    to = spread(0.3, 0.4, edit brush) - 0.08 * across.abs()
    Stroke { from: -0.1, to, from_across: across, to_across: across, width: 0.4 }
  })
}

// Fine barbs that reach in from both edges.
fn feather(barbs: Size, depth: F64, edit brush: Rng) -> List<Stroke> {
  [-1.0, 1.0].flat_map(side => {
    rim = Stroke { from: 0.2, to: 1.15, from_across: side, to_across: side, width: depth * 0.5 }
    [rim] + List.filled_by(barbs, step => {
      to = 0.4 + 0.68 * (F64(step) + brush.float()) / F64(barbs)
      Stroke {
        from: to - spread(0.2, 0.34, edit brush),
        to,
        from_across: side * (1.0 - depth * spread(0.5, 1.25, edit brush)),
        to_across: side * 1.12,
        width: spread(0.06, 0.13, edit brush),
      }
    })
  })
}

// A beam up the middle, with tongues that lick outward from it.
fn flame(edit brush: Rng) -> List<Stroke> {
  beam = Stroke { from: 0.06, to: 1.0, from_across: 0.0, to_across: 0.0, width: 0.26 }
  tongues = List.filled_by(16, step => {
    side = if step % 2 == 0 { -1.0 } else { 1.0 }
    from = 0.06 + 0.036 * F64(step)
    Stroke {
      from,
      to: from + spread(0.28, 0.48, edit brush),
      from_across: 0.0,
      to_across: side * spread(0.35, 1.0, edit brush),
      width: spread(0.06, 0.19, edit brush),
    }
  })

  tongues + [beam]
}

// Flecks and stripes that lie anywhere. A sick leaf has them too.
pub fn marbling(count: Size, edit brush: Rng) -> List<Stroke> {
  List.filled_by(count, step => {
    across = 2.0 * (F64(step) + brush.float()) / F64(count) - 1.0
    from = spread(0.08, 0.7, edit brush)
    Stroke {
      from,
      to: from + spread(0.16, 0.55, edit brush),
      from_across: across,
      to_across: across + spread(-0.1, 0.1, edit brush),
      width: spread(0.04, 0.2, edit brush),
    }
  })
}

pub fn spread(low: F64, high: F64, edit brush: Rng) -> F64 { low + (high - low) * brush.float() }

test "one hand repeats its picture, and another's differs" (look: Look, hand: u16) {
  expect petals(look, hand) == petals(look, hand)
  expect petals(look, hand)[4].marks != petals(look, Int(hand) + 1)[4].marks
}
