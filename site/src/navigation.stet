// The screen is named in the query string, so the page needs nothing special of its host.
import router

pub table Screen | title: Str {
  essays         | "Essays"
  compare        | "Compare"
  grades         | "Grades"
}

// This is none on the welcome screen.
pub live screen = Screen.from_name(router.query("screen") else "")
