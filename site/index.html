<!doctype html>
<html lang="en">
<head>
  <meta charset="utf-8">
  <meta name="viewport" content="width=device-width, initial-scale=1">
  <title>Borrowed Legs</title>
  <meta name="description" content="Cross a school gym in a classmate’s body, by aiming wrong on purpose.">
  %SCRIPTS%
  %STYLES%
</head>
<body></body>
</html>
