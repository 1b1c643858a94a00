// Colors that the canvas and the page around it have to agree on.
import ../rules/delivery { Cause }
import ../rules/judgment { Outcome }
import ../rules/village { Family }

pub table of_family(family: Family) -> Literal {
  :quispe => "#b8385a"
  :rojas  => "#d98a1f"
  :mamani => "#2f8a6b"
  :varela => "#4a63b8"
  :choque => "#8d4fa8"
  :araya  => "#5c6b2a"
}

pub table of_cause(cause: Cause) -> Literal {
  :dry     => "#e8c65a"
  :torn    => "#a7a0b8"
  :spilled => "#7fbf8a"
  :need    => "#f09a6a"
  :hidden  => "#b02848"
}

pub table of_outcome(outcome: Outcome) -> Literal {
  :believed or :caught           => "#33704f"
  :merciful                      => "#3d86a0"
  :fooled or :pardoned or :harsh => "#d1901a"
  :wronged                       => "#a8402f"
}

pub const water = "#4db4d6"
