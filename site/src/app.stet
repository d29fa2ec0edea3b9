import ./play { Play }

view Page() {
  <div class="app dark">
    <header>
      <h1>"The Marmoset's Morning Round"</h1>
    </header>
    <Play/>
  </div>
}
