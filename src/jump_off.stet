// The jump-off, which orders the athletes who tied for first.
import ./cards { Height }

pub table Attempt | symbol: Str {
  cleared         | "o"
  failed          | "x"
  declined        | "r"
}

// The marks are listed by the athlete's name, in the order of the sheet. A blank cell has none.
pub data Round { bar: Height, marks: Map<Text, Attempt> }
