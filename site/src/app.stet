import ./dashboard/instruments { Instruments }
import ./rules/layout { street_length }
import ./session
import ./street/scene { Scene }

view Page() {
  <main class="light">
    <header><h1>"Cable Trace Replay"</h1></header>
    <section class="dashboard" aria-label="Replay">
      <Scene sight={session.sight} seed={Int(session.street)}/>
      <input
        type="range"
        aria-label="Position"
        min="0"
        max={street_length}
        value={Int(session.sight.position)}
        on.input={session.go_to(value)}
      />
      <Instruments sight={session.sight}/>
    </section>
  </main>
}
