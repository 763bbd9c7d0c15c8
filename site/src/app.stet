// How Far the Tape Goes: a steel tape measure to feed out, fold and let fly.
import widgets/toasts
import ./controls { Controls }
import ./game
import ./gauges { BendGauge, MarksGauge }
import ./keys
import ./physics/tape { Tape }
import ./round_bar { RoundBar }
import ./scoreboard { Hint, Records }
import ./sound
import ./stage { Stage }
import ./taps
import ./toolbar { StartOver, Toolbar }
import ./unit_choice

// A fresh tape would be a way round the fold rules, so once the page is open, only Start over
// makes one.
claim never uses Tape.new except [StartOver, game.opening_tape]

view Page() {
  <main
    class="dark"
    on.mount={taps.listen()}
    on.pointerdown={if not event.touch { sound.wake() }}
    on.pointerup={sound.wake()}
    on.keydown={
      sound.wake()
      keys.press(event)
    }
    on.keyup={keys.lift(event)}
  >
    <header>
      <h1>"How Far the Tape Goes"</h1>
      <Records/>
      <Toolbar/>
    </header>
    <div class="stage">
      <Stage/>
      <div id="overlay">
        <RoundBar/>
        <Hint/>
      </div>
    </div>
    <div class="dock">
      <MarksGauge reel={game.tape.reel} units={unit_choice.current}/>
      <BendGauge spot={game.weakest} uprightness={game.tape.uprightness}/>
      <Controls/>
    </div>
    <toasts.ToastList/>
  </main>
}
