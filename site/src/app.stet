import ./views/board { Board }

view Page() {
  <div class="game">
    <header>
      <h1>"The Amalgamated Society"</h1>
    </header>
    <main>
      <Board/>
    </main>
  </div>
}
