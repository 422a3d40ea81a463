// Finds what stops a draft from being approved: first its harms, and then its conflicts.
import ./conflicts
import ./design { Design }
import ./harms { Harm }
import ./name { Look }
import ./state { State }

// A black tint can make hundreds of thousands of conflicts.
const max_rows = 1_000

// The rows of CHECK.
pub fn list(state: State, look: Look, design: Design) -> List<Text> {
  found = harms.find(state, look, design, wanted: max_rows)
  var rows = found.first_items(max_rows).map(harm => harm.text())
  book = state.book
  for reached in book.reached_by(look) {
    outfit = book.outfit_after(look, design, reached)
    marks = outfit.marks()
    for lighting in outfit.lightings() {
      for conflict in conflicts.find(outfit.calculate(lighting), book.reserved, marks) {
        if rows.size == max_rows { return rows }
        rows.push(conflict.row(look, reached, lighting))
      }
    }
  }

  rows
}

// Refuses an approval for the first of those rows, if it's a harm. The conflicts are left to
// `Book.approve`, which meets them as it publishes, so that no palette is calculated twice.
pub fn check_no_harm(state: State, look: Look, design: Design) {
  claim fails == any harm: Harm { harm.would_happen(state, look, design) }

  if harms.find(state, look, design, wanted: 1).first() is some(harm) {
    prove harm.would_happen(state, look, design)
    fail conflicts.refusal(harm.text())
  }
}
