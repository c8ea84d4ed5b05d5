<!doctype html>
<html lang="en">
<head>
  <meta charset="utf-8">
  <meta name="viewport" content="width=device-width, initial-scale=1">
  <title>Brick Wall Setting Out</title>
  <meta name="description" content="Fit doors and windows to whole bricks, and print the first two rows, a height gauge and the brick count.">
  %SCRIPTS%
  %STYLES%
</head>
<body></body>
</html>
