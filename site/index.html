<!doctype html>
<html lang="en">
<head>
  <meta charset="utf-8">
  <meta name="viewport" content="width=device-width, initial-scale=1">
  <title>Raccoon and the Zippers</title>
  <meta name="description" content="A puzzle: unzip a hanging food bag, so that the marshmallows fall out and the pots stay in.">
  <meta name="theme-color" content="#131a38">
  %SCRIPTS%
  %STYLES%
</head>
<body></body>
</html>
