<!doctype html>
<html lang="en">
<head>
  <meta charset="utf-8">
  <meta name="viewport" content="width=device-width, initial-scale=1">
  <title>Beating the Bounds</title>
  <meta name="description" content="Walk a parish border, strike a few spots, and see what two centuries remember of it.">
  %SCRIPTS%
  %STYLES%
</head>
<body></body>
</html>
