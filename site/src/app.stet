import widgets/dialog
import widgets/tooltips
import ./card/report_card { ReportCard }
import ./game
import ./gym/sidelines { Sidelines }
import ./gym/stage { Stage }
import ./toolbar { Toolbar }

view Page() {
  var shows_report = false

  <main>
    <header>
      <h1>"Borrowed " <span>"Legs"</span></h1>
      <Toolbar on.report={@shows_report = true}/>
    </header>
    <Stage on.report={@shows_report = true}/>
    <Sidelines/>
    if @shows_report {
      <ReportCard of={game.exam} on.close={@shows_report = false}/>
    }
    <dialog.ConfirmDialog/>
    <tooltips.Tooltips/>
  </main>
}
