<!doctype html>
<html lang="en">
<head>
  <meta charset="utf-8">
  <meta name="viewport" content="width=device-width, initial-scale=1">
  <title>The Wombat Cannot Look</title>
  <meta name="description" content="A wombat stacks its cubes while facing the other way.">
  <link rel="icon" href="/cube.svg">
  %SCRIPTS%
  %STYLES%
</head>
<body></body>
</html>
