import ./board { Board }
import ./checklist { Checklist }
import ./hand

view Page() {
  <main on.keydown.escape={hand.let_go()}>
    <header><h1>"Rings Around the Drum Tower"</h1></header>
    <div class="stage"><Board/></div>
    <div class="panel">
      <p class="advice" role="status" class.complaint={hand.complaint is not none}>
        {hand.complaint else "Drag a ring to move it."}
      </p>
      <Checklist game={hand.preview}/>
    </div>
  </main>
}
