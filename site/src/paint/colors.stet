import ../rules/valley { Bell }

pub const gold = "#ffd76a"
pub const cream = "#f6efdc"
pub const mist = "#a9b2d0"
pub const ink = "#161c36"

const village_colors: List<Literal> = [
  "#ff7f6b", "#5ec2ff", "#c9a2ff", "#4fe0b0", "#ff8fd0", "#e8eef7", "#c6ea4e",
]

// A village has the same color in every picture.
pub fn village_color(index: Int) -> Literal { village_colors[index] }

pub fn bell_color(bell: Bell) -> Text {
  match bell {
    :tower => gold
    :village(index) => village_color(index)
  }
}
