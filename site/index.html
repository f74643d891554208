<!doctype html>
<html lang="en">
<head>
  <meta charset="utf-8">
  <meta name="viewport" content="width=device-width, initial-scale=1">
  <title>A Rake for Quiet Sand</title>
  <meta name="description" content="A tray of sand, a few stones and a rake, for a short break.">
  <meta name="theme-color" content="#191b19">
  %SCRIPTS%
  %STYLES%
</head>
<body></body>
</html>
