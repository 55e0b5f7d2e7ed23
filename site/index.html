<!doctype html>
<html lang="en">
<head>
  <meta charset="utf-8">
  <meta name="viewport" content="width=device-width, initial-scale=1">
  <title>Snakes over the Rungs</title>
  <meta name="description" content="Toss toy snakes at a tree, and watch them coil round its branches.">
  <meta name="theme-color" content="#1f3d2a">
  <link rel="icon" href="/icon.svg">
  %SCRIPTS%
  %STYLES%
</head>
<body></body>
</html>
