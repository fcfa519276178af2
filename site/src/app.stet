import ./gym/aim
import ./gym/sidelines { Sidelines }
import ./gym/stage { Stage }

view Page() {
  <main>
    <header>
      <h1>"Borrowed " <span>"Legs"</span></h1>
      <label>
        <input
          type="checkbox"
          role="switch"
          checked={aim.shows_landing}
          on.change={aim.show_landing(checked)}
        />
        "Show where she’ll land"
      </label>
    </header>
    <Stage/>
    <Sidelines/>
  </main>
}
