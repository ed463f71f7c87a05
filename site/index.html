<!doctype html>
<html lang="en">
<head>
  <meta charset="utf-8">
  <meta name="viewport" content="width=device-width, initial-scale=1">
  <meta name="description" content="Set wax pistons in a wandering sunbeam, and link their slow strokes to lift a bucket out of a cave.">
  <title>The Sinkhole Sun Engine</title>
  %SCRIPTS%
  %STYLES%
</head>
<body></body>
</html>
