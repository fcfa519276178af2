import ./card/report_card { ReportCard }
import ./game
import ./gym/aim
import ./gym/sidelines { Sidelines }
import ./gym/stage { Stage }

view Page() {
  var shows_report = false

  <main>
    <header>
      <h1>"Borrowed " <span>"Legs"</span></h1>
      <label>
        <input
          type="checkbox"
          role="switch"
          checked={aim.shows_landing}
          on.change={aim.show_landing(checked)}
        />
        "Show where she’ll land"
      </label>
      <button on.click={@shows_report = true}>"Report card"</button>
    </header>
    <Stage on.report={@shows_report = true}/>
    <Sidelines/>
    if @shows_report {
      <ReportCard of={game.exam} on.close={@shows_report = false}/>
    }
  </main>
}
