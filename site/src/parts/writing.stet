// The only view that draws an essay's text, which it takes only with the names cut out.
import ../rules/anonymous { Anonymous }
import ../rules/words

pub view Writing(body: Anonymous) {
  <div class="writing">
    for number, line in body.text.lines() if not line.is_blank() key number {
      <p dir="auto">
        for at, stretch in line.split_text(words.bar).list() key at {
          if at > 0 {
            <span class="hidden-name" role="img" aria-label="hidden name"></span>
          }
          {stretch}
        }
      </p>
    }
  </div>
}
