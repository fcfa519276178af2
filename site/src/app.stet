import widgets/dialog
import widgets/tooltips
import ./card/copy_link { BrowserCopier, Copier }
import ./card/report_card { ReportCard }
import ./game
import ./gym/sidelines { Sidelines }
import ./gym/stage { Stage }
import ./link { LinkFollower }
import ./toolbar { Toolbar }

with Copier = BrowserCopier {}

// No handler tears up the report without asking first.
claim before game.start_over() { dialog.confirm returned true }

// Clicking the gym would make her jump, so an arrow key also takes the focus back there.
fn return_to_gym(event: KeyEvent) {
  if game.is_listening and event.key.starts_with("Arrow") { Window.focus("gym") }
}

view Page() {
  var shows_report = false

  <main on.keydown={return_to_gym(event)}>
    <header>
      <h1>"Borrowed " <span>"Legs"</span></h1>
      <Toolbar on.report={@shows_report = true}/>
    </header>
    <Stage on.report={@shows_report = true}/>
    <Sidelines/>
    if @shows_report {
      <ReportCard of={game.exam} on.close={@shows_report = false}/>
    }
    <LinkFollower/>
    <dialog.ConfirmDialog/>
    <tooltips.Tooltips/>
  </main>
}
