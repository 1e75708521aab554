<!doctype html>
<html lang="en" class="dark">
<head>
  <meta charset="utf-8">
  <meta name="viewport" content="width=device-width, initial-scale=1">
  <meta name="description" content="A puzzle for the ear. Tune a grid of icicles from chords and whistles, and it thaws into a song.">
  <meta name="theme-color" content="#0b1433">
  <link rel="icon" href="/icon.svg">
  <title>The Icicle Choir</title>
  %SCRIPTS%
  %STYLES%
</head>
<body></body>
</html>
