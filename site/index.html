<!doctype html>
<html lang="en">
<head>
  <meta charset="utf-8">
  <meta name="viewport" content="width=device-width, initial-scale=1">
  <title>When the Free Days End</title>
  <meta name="description" content="Try late ships, extra trucks and slow unloading, and see what a batch of containers will cost.">
  %SCRIPTS%
  %STYLES%
</head>
<body></body>
</html>
