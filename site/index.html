<!doctype html>
<html lang="en">
<head>
  <meta charset="utf-8">
  <meta name="viewport" content="width=device-width, initial-scale=1">
  <meta name="description" content="Bend a wooden ramp, linger over tea, and still catch your friend at the bottom.">
  <title>Leave Last, Arrive Together</title>
  %SCRIPTS%
  %STYLES%
</head>
<body></body>
</html>
