<!doctype html>
<html lang="en">
<head>
  <meta charset="utf-8">
  <meta name="viewport" content="width=device-width, initial-scale=1">
  <title>Map the Rising Air</title>
  <meta name="description" content="A puzzle: fly a glider with a lagging climb gauge, and work out where the thermals stand and lean.">
  <link rel="icon" href="/icon.svg">
  %SCRIPTS%
  %STYLES%
</head>
<body></body>
</html>
