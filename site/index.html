<!doctype html>
<html lang="en">
<head>
  <meta charset="utf-8">
  <meta name="viewport" content="width=device-width, initial-scale=1">
  <title>Cook Another Batch</title>
  <meta name="description" content="Run a stadium kitchen through halftime, one cook-or-wait call at a time.">
  %SCRIPTS%
  %STYLES%
</head>
<body></body>
</html>
