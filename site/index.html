<!doctype html>
<html lang="en">
<head>
  <meta charset="utf-8">
  <meta name="viewport" content="width=device-width, initial-scale=1">
  <title>Heats in the Kelp</title>
  <meta name="description" content="Find the three fastest sea creatures with narrow races and no stopwatch.">
  %SCRIPTS%
  %STYLES%
</head>
<body></body>
</html>
