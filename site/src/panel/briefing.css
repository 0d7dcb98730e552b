h2 { font-size: 1.2rem; font-weight: 800 }
h3 { font-size: 1rem; margin-bottom: 4px }
ul { display: grid; gap: 6px; margin: 0; padding: 0; list-style: none }
li { margin: 0 }

.tips li { padding: 8px 12px; border-radius: 10px; font-size: 0.85rem }
.current { background: #d3f8ef }
.depth { background: #ebe1ff }
.signal { background: #fff3c2 }
.in-doubt { background: #dcebff }

.lists { display: flex; flex: 1; flex-wrap: wrap; align-content: start; gap: 12px }
.lists :global(.sweeps) { flex: 1 1 245px }
.flags { flex: 1 1 160px; outline: none }
.flags li { display: flex; justify-content: space-between; border-radius: 10px; background: #ffe3f3 }

footer { position: sticky; bottom: -18px; display: grid; gap: 6px; margin-bottom: -18px; padding: 8px 0 18px; background: white; text-align: center }
footer button { height: 46px; font-size: 1rem; font-weight: 700 }
footer button:enabled { animation: beckon 900ms 3 }
@keyframes beckon { from { box-shadow: 0 0 0 0 #5b3fd688 } to { box-shadow: 0 0 0 14px #5b3fd600 } }
