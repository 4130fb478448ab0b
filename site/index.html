<!doctype html>
<html lang="en">
<head>
  <meta charset="utf-8">
  <meta name="viewport" content="width=device-width, initial-scale=1">
  <meta name="description" content="Wake on a road in an invented country, and work out where you are from its roofs, crops, fences and place names.">
  <link rel="icon" href="/icon.svg">
  <title>Somewhere in the Provinces</title>
  %SCRIPTS%
  %STYLES%
</head>
<body></body>
</html>
