<!doctype html>
<html lang="en" class="dark">
<head>
  <meta charset="utf-8">
  <meta name="viewport" content="width=device-width, initial-scale=1">
  <title>Juggling with a Screw</title>
  <meta name="description" content="Tip marbles off a rising screw, and find out that you are juggling.">
  <meta name="theme-color" content="#10292f">
  <link rel="icon" href="/icon.svg">
  %SCRIPTS%
  %STYLES%
</head>
<body></body>
</html>
