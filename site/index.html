<!doctype html>
<html lang="en">
<head>
  <meta charset="utf-8">
  <meta name="viewport" content="width=device-width, initial-scale=1">
  <title>A Little to the Left</title>
  <meta name="description" content="Herd a glowing itch around a neon bear with claws, balm and rain.">
  <meta name="theme-color" content="#090716">
  %SCRIPTS%
  %STYLES%
</head>
<body></body>
</html>
