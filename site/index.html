<!doctype html>
<html lang="en">
<head>
  <meta charset="utf-8">
  <meta name="viewport" content="width=device-width, initial-scale=1">
  <title>The Marmoset's Morning Round</title>
  <meta name="description" content="A memory game of identical sap holes, on a trunk that hides half of them.">
  %SCRIPTS%
  %STYLES%
</head>
<body></body>
</html>
