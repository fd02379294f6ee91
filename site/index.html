<!doctype html>
<html lang="en">
<head>
  <meta charset="utf-8">
  <meta name="viewport" content="width=device-width, initial-scale=1">
  <title>Which Chart Fools You</title>
  <meta name="description" content="Guess the same ratios from bars, pie slices, balloons and shades, and find out which charts you read best.">
  <link rel="icon" href="/icon.svg">
  %SCRIPTS%
  %STYLES%
</head>
<body></body>
</html>
