import icons { Icon }
import site
import widgets/shortcuts
import widgets/toasts
import ./judging
import ./navigation { Screen }
import ./screens/compare { Compare }
import ./screens/essays { Essays }
import ./screens/results { Results }

const config = site.Config { base: "./" }

view Page() {
  var listener = shortcuts.Listener()

  fn press(key: KeyEvent) {
    if navigation.screen != :compare or key.repeat { return }
    if @listener.press(key, judging.commands) is some(choice) { judging.decide(choice) }
  }

  <div id="top" class="shell" on.keydown={press(event)}>
    <header>
      <span class="brand">
        <img src="icon.svg" alt="" width="26" height="26"/>"The Better of Two Essays"
      </span>
      <Navigation/>
    </header>
    <main class="flow">
      match navigation.screen {
        :essays => <Essays/>
        :compare => <Compare/>
        :grades => <Results/>
      }
    </main>
    <toasts.ToastList/>
  </div>
}

view Navigation() {
  <nav>
    for screen in Screen.all {
      <a href="?screen={screen.name}" aria-current={if screen == navigation.screen { "page" }}>
        match screen {
          :essays => <Icon name={icons.files}/>
          :compare => <Icon name={icons.scale}/>
          :grades => <Icon name={icons.graduation_cap}/>
        }
        {screen.title}
      </a>
    }
  </nav>
}
