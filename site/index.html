<!doctype html>
<html lang="en">
<head>
  <meta charset="utf-8">
  <meta name="viewport" content="width=device-width, initial-scale=1">
  <title>Why the Sprites Flicker</title>
  <meta name="description" content="Watch an imaginary retro console draw its picture a line at a time, and see which sprites vanish.">
  %SCRIPTS%
  %STYLES%
</head>
<body></body>
</html>
