import ../rules/scale { Grade }
import ../saved

// Chooses between a practice essay, which has no known grade, and an example that has one.
pub view GradeSelect(grade: Grade?, on.choose: Grade?) {
  <select value={grade} on.change={on.choose(value)}>
    <option value="">"None: a practice essay"</option>
    for choice in reverse 0..=saved.round.scale.top {
      <option value="{choice}">"Example graded {saved.round.scale.label(choice)}"</option>
    }
  </select>
}
