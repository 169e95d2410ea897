import ./identify { Identify }

view Page() {
  <div class="page">
    <header class="masthead">
      <img src="/icon.svg" alt="" width="44" height="44"/>
      <hgroup>
        <h1>"What Was That Call"</h1>
        <p>"A key to the voices of Borneo's forest"</p>
      </hgroup>
    </header>
    <main><Identify/></main>
  </div>
}
