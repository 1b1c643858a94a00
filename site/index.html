<!doctype html>
<html lang="en">
<head>
  <meta charset="utf-8">
  <meta name="viewport" content="width=device-width, initial-scale=1">
  <title>Keeper of the Fog Nets</title>
  <meta name="description" content="Judge short deliveries in a village that harvests fog, and learn the truth when the rains come.">
  <meta name="theme-color" content="#1e1a20">
  %SCRIPTS%
  %STYLES%
</head>
<body></body>
</html>
