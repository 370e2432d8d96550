// The creatures, and the draw that decides which swimmer each of them is.
import random

pub type Species = mermaid | seahorse | eel

// Each name has its own initial, which is its key on the keyboard.
pub table Creature | title: Str | species: Species | hue: Int | trim: Literal | skin: Literal {
  aria             | "Aria"     | :mermaid         | 170      | "#ff6f59"     | "#ffd9bd"
  bobbin           | "Bobbin"   | :seahorse        | 42       | "#ff8a5c"     | "#fff0c2"
  conga            | "Conga"    | :eel             | 95       | "#f5e663"     | "#2f7d32"
  delphi           | "Delphi"   | :mermaid         | 275      | "#7ee8fa"     | "#a86b45"
  eddy             | "Eddy"     | :seahorse        | 345      | "#ffd166"     | "#ffe0e6"
  fizz             | "Fizz"     | :eel             | 200      | "#ffe14d"     | "#1662a8"
  gala             | "Gala"     | :mermaid         | 335      | "#ffd95a"     | "#f2bd93"
  hiccup           | "Hiccup"   | :seahorse        | 150      | "#f9f871"     | "#e0ffe9"
  inky             | "Inky"     | :eel             | 255      | "#ff9de2"     | "#3d2c9e"
  juno             | "Juno"     | :mermaid         | 45       | "#b388ff"     | "#8d5838"
  kipper           | "Kipper"   | :seahorse        | 18       | "#ffe08a"     | "#ffe3cf"
  lasso            | "Lasso"    | :eel             | 50       | "#ff7b54"     | "#9a6a00"
  marina           | "Marina"   | :mermaid         | 205      | "#ff8fc7"     | "#e0a476"
  nutmeg           | "Nutmeg"   | :seahorse        | 285      | "#8ff0e0"     | "#f6e0ff"
  ozzie            | "Ozzie"    | :eel             | 8        | "#ffe3b3"     | "#a32a1c"
  petra            | "Petra"    | :mermaid         | 115      | "#f4f1ff"     | "#b9794d"
  quill            | "Quill"    | :seahorse        | 195      | "#ffa8d2"     | "#dff7ff"
  ripple           | "Ripple"   | :eel             | 165      | "#c9a7ff"     | "#0b7a66"
  selkie           | "Selkie"   | :mermaid         | 15       | "#58e0a8"     | "#ffe0c9"
  tango            | "Tango"    | :seahorse        | 75       | "#ff7f6b"     | "#f8ffd6"
  udon             | "Udon"     | :eel             | 32       | "#fff6e0"     | "#a8560a"
  vela             | "Vela"     | :mermaid         | 235      | "#ffa23e"     | "#d29466"
  wisp             | "Wisp"     | :seahorse        | 230      | "#fff3a3"     | "#e8ecff"
  xeno             | "Xeno"     | :eel             | 315      | "#9dfcff"     | "#9c1c7c"
}

// Returns the creature for each swimmer's number. The rules break ties by number, so it's this draw
// that makes one attempt look different from the last.
pub fn draw(seed: Int, size: Size) -> List<Creature> {
  var rng = random.new(seed)
  rng.sample(Creature.all, size)
}
