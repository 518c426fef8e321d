// Shows an opened essay's comment, and lets a tutor change it.
import ../parts/comment { Comment }
import ../rules/round { Refusal, longest_comment }
import ../saved

pub view CommentForm(place: Size, comment: Str) {
  var draft: Text = comment
  var refusal: Refusal? = none

  // A field's undo steps could bring back a name, so it's replaced after each save and each cut.
  var saves = 0
  var has_focus = false

  // A name may be cut from the comment while it's open, and mustn't stay in the field.
  task follow_comment {
    restart on comment

    (@draft, @refusal) = (comment, none)
  }

  fn save() {
    (essay, typed) = (place, @draft)
    saved.change(round => round.set_comment(essay, typed)) catch e {
      @refusal = e
      return
    }

    @draft = saved.round.essays[place].comment_text()
    @saves += 1
  }

  <form class="panel" autocomplete="off" data-never-store="" on.submit={save()}>
    <Comment text={comment}/>
    <label>
      "Comment"
      <input
        dir="auto"
        aria-describedby="comment-hint"
        value={edit @draft}
        key={(@saves, comment)}
        autofocus={@has_focus}
        on.focus={@has_focus = true}
        on.blur={@has_focus = false}
        on.input={@refusal = none}
      />
    </label>
    if @refusal is some(refusal) { <p class="alert danger" role="alert">{refusal.message}</p> }
    <div class="row">
      <small id="comment-hint" class="muted">
        "Up to {longest_comment} characters. Don’t name the student."
      </small>
      <button class="end">"Save comment"</button>
    </div>
  </form>
}
