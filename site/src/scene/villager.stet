// Whoever brings a household's jar. The origin is between their feet.
import ../rules/inquiry { Manner }
import ../rules/village { Family }
import ./brush { Brush }
import ./colors

type Hat = bowler | straw | knitted

data Looks { skin: Literal, hair: Literal, hat: Hat, has_braids: Bool, height: F64 }

table looks_of(family: Family) -> Looks {
  :quispe => Looks { skin: "#b97d55", hair: "#d8d4cf", hat: :bowler, has_braids: true, height: 0.94 }
  :rojas  => Looks { skin: "#d39c6e", hair: "#2d211c", hat: :straw, has_braids: false, height: 1.04 }
  :mamani => Looks { skin: "#a96f48", hair: "#221a18", hat: :straw, has_braids: true, height: 1.0 }
  :varela => Looks { skin: "#c98f66", hair: "#9a948e", hat: :bowler, has_braids: false, height: 1.06 }
  :choque => Looks { skin: "#b67a50", hair: "#221a18", hat: :knitted, has_braids: true, height: 0.98 }
  :araya  => Looks { skin: "#c58a5c", hair: "#2d211c", hat: :knitted, has_braids: false, height: 0.86 }
}

// These show how a villager takes the keeper, and never whether they've hidden anything.
table Expression | mouth: Literal      | brows: Literal                         | gaze: F64 | hat_drop: F64 {
  beaming        | "M-5 7 Q0 12.5 5 7" | "M-8 -5 q3 -2 5 -1 M8 -5 q-3 -2 -5 -1" | 0.0       | -1.0
  mild           | "M-4 8 Q0 10 4 8"   | "M-8 -4.5 h5 M8 -4.5 h-5"              | 0.0       | 0.0
  guarded        | "M-4 9 L4 8.3"      | "M-8 -4.5 l5 1 M8 -4.5 l-5 1"          | 1.6       | 1.5
  sullen         | "M-4 10 Q0 7 4 10"  | "M-8 -5 l5 2.5 M8 -5 l-5 2.5"          | -2.2      | 4.0
}

table expression_of(manner: Manner) -> Expression {
  :open      => :beaming
  :civil     => :mild
  :wary      => :guarded
  :secretive => :sullen
}

pub fn draw(brush: Brush, family: Family, manner: Manner, seconds: F64) {
  looks = looks_of(family)
  breath = (seconds * 1.6 + F64(Int(family)) * 2.0).sin() * 0.7
  brush.at(0.0, 0.0, () => {
    brush.line("M-7 -30 V0 M7 -30 V0", "#3d2f2c", 8.0)
    brush.at(0.0, breath / 2.0, () => draw_poncho(brush, colors.of_family(family)))
    brush.at(0.0, breath - 101.0, () => draw_head(brush, looks, expression_of(manner)))
  }, scale: looks.height)
}

fn draw_poncho(brush: Brush, color: Str) {
  poncho = "M-9 -88 Q-24 -84 -28 -40 L0 -22 L28 -40 Q24 -84 9 -88 Z"
  brush.shape(poncho, color)
  brush.inside(poncho, () => {
    brush.line("M-30 -52 L0 -34 L30 -52", "#f6e7c8", 3.5)
    brush.line("M-30 -60 L0 -42 L30 -60 M-10 -88 L0 -76 L10 -88", "rgb(30 15 15 / 0.35)", 2.5)
    brush.box(-30.0, -90.0, 15.0, 70.0, "rgb(30 15 15 / 0.14)")
  })
}

fn draw_head(brush: Brush, looks: Looks, expression: Expression) {
  brush.oval(0.0, -2.0, 15.5, 14.0, looks.hair)
  if looks.has_braids {
    brush.line("M-13 4 q-4 14 -1 28 M13 4 q4 14 1 28", looks.hair, 4.5)
  }

  brush.oval(0.0, 1.0, 13.0, 14.5, looks.skin)
  for side in [-1.0, 1.0] {
    brush.dot(side * 5.5 + expression.gaze, 0.0, 1.6, "#241714")
    brush.dot(side * 8.5, 5.5, 2.6, "rgb(200 70 60 / 0.25)")
  }

  brush.line("{expression.mouth} {expression.brows}", "#3a211a", 1.4)
  brush.at(0.0, expression.hat_drop - 10.0, () => draw_hat(brush, looks.hat))
}

fn draw_hat(brush: Brush, hat: Hat) {
  match hat {
    :bowler => {
      brush.shape("M-12 0 Q-13 -16 0 -16 Q13 -16 12 0 Z", "#3b2f2c")
      brush.line("M-18 0 H18", "#2b211f", 3.5)
    }
    :straw => {
      brush.shape("M-12 0 L-9 -14 H9 L12 0 Z", "#e3c27e")
      brush.line("M-11 -3.5 H11", "#7a3b2c", 2.5)
      brush.line("M-23 0 H23", "#cfa95f", 3.5)
    }
    :knitted => {
      brush.shape("M-16 14 Q-17 -12 0 -15 Q17 -12 16 14 L12 2 H-12 Z", "#c9553f")
      brush.line("M-12 -2 l4 -3 l4 3 l4 -3 l4 3 l4 -3 l4 3", "#f6e7c8", 1.6)
      brush.dot(0.0, -17.0, 3.2, "#f6e7c8")
    }
  }
}
