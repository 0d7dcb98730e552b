h3 { font-size: 1rem; margin-bottom: 4px }
ul { display: grid; gap: 6px; margin: 0; padding: 0; list-style: none }
li { display: flex; align-items: center; justify-content: space-between; margin: 0; border-radius: 10px; background: #dcebff }
small { padding-right: 12px; color: inherit }
