import icons { Icon }
import site
import widgets/dialog
import widgets/menus
import widgets/shortcuts
import widgets/toasts
import ./judging
import ./navigation { Screen }
import ./opened
import ./parts/choose_file { ChooseFile }
import ./rounds
import ./saved
import ./screens/compare { Compare }
import ./screens/details { Details }
import ./screens/disputes { Disputes }
import ./screens/essays { Essays }
import ./screens/grades { Grades }
import ./screens/pack { OpenPack, PackScreen }
import ./screens/welcome { Welcome }

const config = site.Config { base: "./" }

view Page() {
  var listener = shortcuts.Listener()

  fn press(key: KeyEvent) {
    is_in_pack = opened.on_screen is not none
    if key.repeat or not (is_in_pack or navigation.screen == :compare) { return }
    choice = @listener.press(key, judging.commands) else return
    if is_in_pack { opened.decide(choice) } else { judging.decide(choice) }
  }

  <div id="top" class="shell" on.keydown={press(event)}>
    <header>
      <a class="brand" href="?">
        <img src="icon.svg" alt="" width="26" height="26"/>"The Better of Two Essays"
      </a>
      <Navigation/>
      <div class="row"><RoundMenu/></div>
    </header>
    <main class="flow" key={saved.round.seed}>
      <Notices/>
      match navigation.screen {
        none if opened.on_screen is some(marking) => <PackScreen
          marking={marking}
          key={marking.pack.id}
        />
        none => <Welcome/>
        some(:essays) => <Essays/>
        some(:compare) => <Compare/>
        some(:grades) => <Grades/>
        some(:disputes) => <Disputes/>
      }
    </main>
    if navigation.essay is some(place) { <Details place={place} key={place}/> }
    <dialog.ConfirmDialog/>
    <toasts.ToastList/>
  </div>
}

view Notices() {
  if saved.is_unreadable {
    <p class="alert danger">"The round that this browser had saved can’t be read."</p>
  }
  if opened.is_unreadable {
    <p class="alert danger">"The packs that this browser had saved can’t be read."</p>
  }
  if saved.round.is_sample and navigation.screen is some(:essays | :grades) {
    <p class="alert primary">
      <span>
        "This is a sample class, with made-up students and tutors. "
        <button class="link" on.click={rounds.start_new()}>"Start your own round"</button>
      </span>
    </p>
  }
}

view Navigation() {
  <nav>
    for screen in Screen.all {
      <a href="?screen={screen.name}" aria-current={if screen == navigation.screen { "page" }}>
        match screen {
          :essays => <Icon name={icons.files}/>
          :compare => <Icon name={icons.scale}/>
          :grades => <Icon name={icons.graduation_cap}/>
          :disputes => <Icon name={icons.split}/>
        }
        {screen.title}
      </a>
    }
  </nav>
}

view RoundMenu() {
  var is_choosing_file = false
  var is_choosing_pack = false
  var chosen: File? = none

  // A question that the file field's own handler asked would be dismissed when that field goes.
  task open_chosen {
    run while @chosen is not none

    if @chosen is some(file) { await rounds.open_file(file) }
    @chosen = none
  }

  <menus.Menu class="ghost">
    view label() { "Round" <Icon name={icons.chevron_down}/> }
    <menus.MenuItem on.click={rounds.save_to_file()}>"Save to a file"</menus.MenuItem>
    <menus.MenuItem on.click={@is_choosing_file = true}>"Open a saved round"</menus.MenuItem>
    <menus.MenuItem on.click={@is_choosing_pack = true}>"Open a pack"</menus.MenuItem>
    <menus.MenuItem on.click={rounds.open_sample()}>"Open the sample class"</menus.MenuItem>
    <menus.MenuItem on.click={rounds.start_new()}>"Start a new round"</menus.MenuItem>
  </menus.Menu>
  if @is_choosing_pack { <OpenPack on.close={@is_choosing_pack = false}/> }
  if @is_choosing_file {
    <ChooseFile
      title="Open a saved round"
      hint="Drop a file here that this page saved."
      on.file={@chosen = value}
      on.close={@is_choosing_file = false}
    />
  }
}
