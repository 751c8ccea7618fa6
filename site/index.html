<!doctype html>
<html lang="en">
<head>
  <meta charset="utf-8">
  <meta name="viewport" content="width=device-width, initial-scale=1">
  <title>The Broken Tulip</title>
  <meta name="description" content="Tend tulips whose most valuable flames come from a sickness that weakens the bulb.">
  <link rel="icon" href="/tulip.svg">
  %SCRIPTS%
  %STYLES%
</head>
<body></body>
</html>
