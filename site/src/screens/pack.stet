// The screen where a tutor marks a pack.
import icons { Icon }
import ../opened
import ../parts/choose_file { ChooseFile }
import ../parts/judge { Choices, Heading, LatestPick, Sheets, Task }
import ../parts/report_name { ReportNameIn }
import ../rules/marking { Marking }

pub view OpenPack(on.close) {
  <ChooseFile
    title="Open a pack"
    hint="Drop the pack that you were sent here."
    on.file={opened.open_file(value)}
    on.close={on.close()}
  />
}

pub view PackScreen(marking: Marking) {
  match opened.pair_on_show {
    some(at) => <NextPair marking={marking} at={at}/>
    none if marking.is_handed_in => <HandedIn marking={marking}/>
    none => <Finished marking={marking}/>
  }
}

view NextPair(marking: Marking, at: Size) {
  pack = marking.pack
  (left, right) = pack.pairs[at]

  <div class="pack">
    <Heading tutor={pack.tutor} status="{pack.tutor}’s pack, pair {at + 1} of {pack.pairs.size}">
      <progress class="end" aria-hidden="true" value={at + 1} max={pack.pairs.size}></progress>
      <a class="button ghost" href="?">"Leave for now"</a>
      <button on.click={opened.hand_in(pack.id)}>"Hand in"</button>
    </Heading>
    <Task task={pack.task}/>
    <Sheets left={pack.essays[left]} right={pack.essays[right]} key={at}/>
    <Choices on.choose={opened.decide(value)}/>
    <div class="row">
      <Correction marking={marking}/>
      <ReportNameIn essays={pack.essays} on.report={opened.report_name(pack.id, value)}/>
    </div>
  </div>
}

view Correction(marking: Marking) {
  choice = marking.choices.last() else return

  <LatestPick
    tutor={marking.pack.tutor}
    choice={choice}
    on.correct={opened.correct(marking.pack.id, marking.choices.size - 1, value)}
  />
}

view Finished(marking: Marking) {
  <div class="ending panel">
    <h1>"That’s all of {marking.pack.tutor}’s pack"</h1>
    <p>"Hand it in to get a file of your answers. After that, they can’t be changed."</p>
    <Correction marking={marking}/>
    <button class="primary" on.click={opened.hand_in(marking.pack.id)}>"Hand in"</button>
  </div>
}

view HandedIn(marking: Marking) {
  <div class="ending panel">
    <h1>"{marking.pack.tutor}’s pack is handed in"</h1>
    <p>
      "Send the file of answers to whoever dealt the pack. "
      "It has {marking.reply().count_picks().with_noun("pick", "picks")}."
    </p>
    <button on.click={opened.download_reply(marking)}>
      <Icon name={icons.download}/>"Download the answers again"
    </button>
  </div>
}
