<!doctype html>
<html lang="en">
<head>
  <meta charset="utf-8">
  <meta name="viewport" content="width=device-width, initial-scale=1">
  <title>Cut the Spiral Groove</title>
  <meta name="description" content="Draw a spiral through the chimes on a bronze disc, so that it plays the tune you were given.">
  <link rel="icon" href="icon.svg">
  %SCRIPTS%
  %STYLES%
</head>
<body></body>
</html>
