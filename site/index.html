<!doctype html>
<html lang="en">
<head>
  <meta charset="utf-8">
  <meta name="viewport" content="width=device-width, initial-scale=1">
  <title>Cable Trace Replay</title>
  <meta name="description" content="Replay a locator’s walk along a buried cable, and call the moment that the signal strays.">
  %SCRIPTS%
  %STYLES%
</head>
<body></body>
</html>
