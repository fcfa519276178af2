import ./gym/stage { Stage }

view Page() {
  <main>
    <header>
      <h1>"Borrowed " <span>"Legs"</span></h1>
    </header>
    <Stage/>
  </main>
}
