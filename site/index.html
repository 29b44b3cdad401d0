<!doctype html>
<html lang="en">
<head>
  <meta charset="utf-8">
  <meta name="viewport" content="width=device-width, initial-scale=1">
  <title>Seeds for a Crystal Cave</title>
  <meta name="description" content="Flick seed crystals into a flooded cave, and grow gypsum beams that carry a lamp's glow.">
  <meta name="theme-color" content="#080a0f">
  <link rel="icon" href="/icon.svg">
  %SCRIPTS%
  %STYLES%
</head>
<body></body>
</html>
