import widgets/tooltips
import ./dashboard/controls { Controls }
import ./dashboard/instruments { Instruments }
import ./panel/briefing { Briefing }
import ./session
import ./street/scene { Scene }

view Page() {
  <div class="page light">
    <main>
      <header><h1>"Cable Trace Replay"</h1></header>
      <Dashboard/>
      <aside><Briefing/></aside>
    </main>
    <tooltips.Tooltips/>
  </div>
}

view Dashboard() {
  <section class="dashboard" aria-label="Dashboard">
    <Scene sight={session.sight} seed={Int(session.street)}/>
    <Controls/>
    <Instruments sight={session.sight}/>
  </section>
}
