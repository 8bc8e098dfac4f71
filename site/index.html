<!doctype html>
<html lang="en">
<head>
  <meta charset="utf-8">
  <meta name="viewport" content="width=device-width, initial-scale=1">
  <title>Parallel Conduit Bends</title>
  <meta name="description" content="Steer a group of conduits across a ceiling, and get the pencil marks for bending every length.">
  %SCRIPTS%
  %STYLES%
</head>
<body></body>
</html>
