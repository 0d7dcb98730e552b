dl { display: grid; gap: 4px; margin: 0 }
dl div { display: block }
dd { margin: 0 }
