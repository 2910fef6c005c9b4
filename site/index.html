<!doctype html>
<html lang="en">
<head>
  <meta charset="utf-8">
  <meta name="viewport" content="width=device-width, initial-scale=1">
  <title>Stumps: cricket highlight rule builder</title>
  <meta name="description" content="Build rules that pick highlights from a ball-by-ball record, and fit them into a reel.">
  %SCRIPTS%
  %STYLES%
</head>
<body></body>
</html>
