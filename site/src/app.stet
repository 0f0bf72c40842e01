import ./picture/frame
import ./picture/people { People }
import ./picture/stage { Stage }
import ./rules/round

view Page() {
  <div class="app dark">
    <header class="masthead"><h1>"Where the Echo Comes From"</h1></header>
    <main class="workbench">
      <div class="drawing">
        <Stage frame={frame.whole_hall} label="A section through the prayer hall">
          <People people={round.opening().seating}/>
        </Stage>
      </div>
    </main>
  </div>
}
