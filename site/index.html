<!doctype html>
<html lang="en">
<head>
  <meta charset="utf-8">
  <meta name="viewport" content="width=device-width, initial-scale=1">
  <title>Regulars at the Feeder</title>
  <meta name="description" content="Arrange a winter feeding station so that even the smallest regular gets breakfast.">
  %SCRIPTS%
  %STYLES%
</head>
<body></body>
</html>
