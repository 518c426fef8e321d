// An essay's comment, if it has one. It mustn't be drawn where a pair is being judged.
import icons { Icon }

pub view Comment(text: Str) {
  if text.is_empty() { return }
  <p class="comment"><Icon name={icons.message_square}/><span dir="auto">{text}</span></p>
}
