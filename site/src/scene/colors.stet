// Colors that the canvas and the page around it have to agree on.
import ../rules/village { Family }

pub table color_of(family: Family) -> Literal {
  :quispe => "#b8385a"
  :rojas  => "#d98a1f"
  :mamani => "#2f8a6b"
  :varela => "#4a63b8"
  :choque => "#8d4fa8"
  :araya  => "#5c6b2a"
}

pub const water = "#4db4d6"
