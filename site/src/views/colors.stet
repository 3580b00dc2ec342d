// Each series has one color, in its clips and wherever its figures light up.
const colors: List<Literal> = ["#3ddbc9", "#ff9478", "#c4a5ff", "#a3e06b", "#6fbaff", "#ff9ed2"]

pub fn of_series(id: Int?) -> Literal {
  if id is some(known) { colors[(known - 1) % colors.size] } else { "#dbe7ee" }
}
