// The screen is named in the query string, so the page needs nothing special of its host.
import router
import ./rules/pairs { PackId }

pub table Screen | title: Str {
  essays         | "Essays"
  compare        | "Compare"
  grades         | "Grades"
  disputes       | "Disputes"
}

// This is none on the welcome screen, and in a pack.
pub live screen = Screen.from_name(router.query("screen") else "")

// The pack that's being marked.
pub live pack = if @screen is none {
  PackId.of((router.query("pack") else "").to_int() else -1)
} else {
  none
}

// The essay whose details are open over the screen.
pub live essay = Size.of((router.query("essay") else "").to_int() else -1)

pub view EssayLink(place: Size, children: view(), ...a) {
  <a href="?screen={@screen?.name else ""}&essay={place}" ...>children()</a>
}

pub fn close_essay() { router.return_to("?screen={@screen?.name else ""}") }
