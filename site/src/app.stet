// How Far the Tape Goes: a steel tape measure to feed out, fold and let fly.
import ./controls { Controls }
import ./game
import ./gauges { BendGauge, MarksGauge }
import ./stage { Stage }

view Page() {
  <main class="dark">
    <header>
      <h1>"How Far the Tape Goes"</h1>
    </header>
    <div class="stage">
      <Stage/>
    </div>
    <div class="dock">
      <MarksGauge reel={game.tape.reel}/>
      <BendGauge spot={game.weakest} uprightness={game.tape.uprightness}/>
      <Controls/>
    </div>
  </main>
}
