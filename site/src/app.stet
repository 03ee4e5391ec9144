import ./board { Board }

view Page() {
  <main>
    <header><h1>"Rings Around the Drum Tower"</h1></header>
    <div class="stage"><Board/></div>
  </main>
}
