// How each standing is drawn. The marks tell them apart on a terminal that has no colors.
import extra/tui { Color, Run, Style }
import ./ladder { Standing }
import ./words

pub const muted = Style { dim: true }
pub const strong = Style { bold: true }
pub const warning = Style { color: :red, bold: true }

pub const notice_mark = "!"

pub data Look { mark: Str, fill: Char, color: Color }

pub fn of(standing: Standing) -> Look {
  match standing {
    :confirmed => Look { mark: "■", fill: '═', color: :green }
    :first => Look { mark: "★", fill: '━', color: :cyan }
    :behind(_) => Look { mark: "○", fill: '─', color: :yellow }
    :bumped | :reopened => Look { mark: "×", fill: '┄', color: :red }
  }
}

pub fn badge(standing: Standing) -> Run {
  look = of(standing)
  Run {
    text: "{look.mark} {words.standing(standing)}",
    style: Style { color: look.color, bold: true },
  }
}
