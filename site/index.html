<!doctype html>
<html lang="en">
<head>
  <meta charset="utf-8">
  <meta name="viewport" content="width=device-width, initial-scale=1">
  <title>Will the Tournament Fit?</title>
  <meta name="description" content="Turn teams, courts and opening hours into a finishing time for a sepak takraw tournament.">
  <link rel="icon" href="/ball.svg">
  %SCRIPTS%
  %STYLES%
</head>
<body></body>
</html>
