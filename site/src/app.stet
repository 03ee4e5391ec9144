import ./board { Board }
import ./checklist { Checklist }
import ./session

view Page() {
  <main>
    <header><h1>"Rings Around the Drum Tower"</h1></header>
    <div class="stage"><Board/></div>
    <div class="panel"><Checklist game={session.game}/></div>
  </main>
}
