<!doctype html>
<html lang="en">
<head>
  <meta charset="utf-8">
  <meta name="viewport" content="width=device-width, initial-scale=1">
  <title>Stairs That Fit</title>
  <meta name="description" content="A staircase calculator: step counts that fit your space, the headroom, and the marks for the stringer.">
  %SCRIPTS%
  %STYLES%
</head>
<body></body>
</html>
