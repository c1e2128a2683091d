<!doctype html>
<html lang="en">
<head>
  <meta charset="utf-8">
  <meta name="viewport" content="width=device-width, initial-scale=1">
  <title>Why Heat Pumps Underperform</title>
  <meta name="description" content="A fleet dashboard that separates bad heat pump settings from cold weather.">
  %SCRIPTS%
  %STYLES%
</head>
<body></body>
</html>
