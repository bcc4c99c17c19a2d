<!doctype html>
<html lang="en">
<head>
  <meta charset="utf-8">
  <meta name="viewport" content="width=device-width, initial-scale=1">
  <title>Trim the Spinning Pot</title>
  <meta name="description" content="Angle three steel ribs against spinning clay, and trim it to an outline in the fewest presses.">
  %SCRIPTS%
  %STYLES%
</head>
<body></body>
</html>
