stet 56 sha384:658c0ceddce032c2ec93ad0d6c2df790ca35b82e3f3ce2910de0543e517042ed50e513aa28f6096ac7d51be6bb79e9c1

// The sites that the page may load from or send to. It checks each address against this as it runs (stet doc NEEDS, Pages).
limits site
  may connect to self
  // These two know what's buried, so the rest of the page has to go through ground.stet.
  only site/src/ground may use site/src/rules/streets.stet, site/src/rules/mystery.stet
  // Every sound goes through the one port that the tests listen to.
  only site/src/audio/ may use Media

// This stops the folder from importing the rest of the page.
folder site/src/audio trusted

ui site/
