<!doctype html>
<html lang="en">
<head>
  <meta charset="utf-8">
  <meta name="viewport" content="width=device-width, initial-scale=1">
  <meta name="description" content="A one-button puzzle: grow the class newt until he cracks the right shelves and splashes into his tank.">
  <title>The Class Newt Grows</title>
  %SCRIPTS%
  %STYLES%
</head>
<body></body>
</html>
