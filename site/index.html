<!doctype html>
<html lang="en">
<head>
  <meta charset="utf-8">
  <meta name="viewport" content="width=device-width, initial-scale=1">
  <meta name="description" content="A dice game. Each roll becomes one slope of your ramp, and then the balls race.">
  <link rel="icon" href="/icon.svg">
  <title>Roll a Faster Ramp</title>
  %SCRIPTS%
  %STYLES%
</head>
<body></body>
</html>
