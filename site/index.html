<!doctype html>
<html lang="en">
<head>
  <meta charset="utf-8">
  <meta name="viewport" content="width=device-width, initial-scale=1">
  <meta name="description" content="An animated map of parishes and registration districts, which tells you which registers to search for a birth, a marriage or a death.">
  <title>Shifting Parish Boundaries</title>
  %SCRIPTS%
  %STYLES%
</head>
<body></body>
</html>
