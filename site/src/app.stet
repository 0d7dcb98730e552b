import widgets/tabs
import widgets/tooltips
import ./audio/beeper { Beeper, RealBeeper }
import ./dashboard/controls { Controls }
import ./dashboard/instruments { Instruments }
import ./dashboard/sweep_card { SweepCard }
import ./ground { Ground, RealGround, new_walk }
import ./help { Help }
import ./keys
import ./onlooker { NoOnlooker, Onlooker }
import ./panel/briefing { Briefing }
import ./panel/debrief { Debrief }
import ./panel/mystery_picker { MysteryPicker }
import ./rules/streets { Street }
import ./rules/survey { Survey }
import ./rules/walk { Walk }
import ./session
import ./shield { Shield }
import ./street/scene { Scene }
import ./street_id { street_tabs }
import ./undo_message { UndoMessage }

with Ground = RealGround {}, Beeper = RealBeeper {}, Onlooker = NoOnlooker {}

// No view, handler or task can look up a street's layout or survey one for itself.
claim never uses Ground except [new_walk]
claim never uses Street.lines except [RealGround.under_street]
claim never uses Survey.of_layout except [new_walk]

// Nor can one take a copy of a walk to the end and peel that back, which would show it all too.
claim never uses Walk.apply except [session.apply]

view Page() {
  <div
    class="page light"
    on.keydown={keys.press(event)}
    on.pointerup={shield.hear_tap(event)}
    on.mount={onlooker.show_each_change()}
  >
    <main>
      <Header/>
      <tabs.Panel id="streets" class="outing">
        // These last from one mystery street to the next, so that the picker keeps the focus.
        <Dashboard key={session.chosen_tab}/>
        <aside key={session.chosen_tab}>
          if session.chosen_tab == :mystery { <MysteryPicker/> }
          if session.answer is some(opened) { <Debrief survey={opened}/> } else { <Briefing/> }
        </aside>
      </tabs.Panel>
    </main>
    <UndoMessage/>
    <Shield/>
    <tooltips.Tooltips/>
  </div>
}

view Header() {
  <header>
    <h1>"Cable Trace Replay"</h1>
    <tabs.Tabs
      id="streets"
      aria-label="Streets"
      items={street_tabs}
      selected={session.chosen_tab}
      on.select={session.choose(value)}
    >
      view label(tab) { {tab.street(session.mystery_number).title()} }
    </tabs.Tabs>
    <Help/>
  </header>
}

view Dashboard() {
  <section class="dashboard dark" aria-label="Dashboard">
    <Scene sight={session.sight} answer={session.answer} seed={session.street.scenery_seed()}/>
    <Controls/>
    if session.sight.curve is some(curve) {
      // The key starts the pointer afresh at each sweep of each street.
      <SweepCard
        key={(session.street, session.sight.position)}
        sight={session.sight}
        curve={curve}
      />
    }
    <Instruments sight={session.sight} traps={session.answer?.traps() else []}/>
  </section>
}
