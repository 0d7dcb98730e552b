/* It's a little wider than a fingertip. */
.shield { position: fixed; z-index: 2; width: 60px; height: 60px; translate: -50% -50% }
