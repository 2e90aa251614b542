<!doctype html>
<html lang="en">
<head>
  <meta charset="utf-8">
  <meta name="viewport" content="width=device-width, initial-scale=1">
  <title>The City and Its Reflection</title>
  <meta name="description" content="Work the drawbridges of a canal city and its upside-down twin.">
  %SCRIPTS%
  %STYLES%
</head>
<body></body>
</html>
