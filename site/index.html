<!doctype html>
<html lang="en">
<head>
  <meta charset="utf-8">
  <meta name="viewport" content="width=device-width, initial-scale=1">
  <title>Fold and Punch Napkins</title>
  <meta name="description" content="Fold a napkin, punch a few holes, and hear it played on a small harp.">
  %SCRIPTS%
  %STYLES%
</head>
<body></body>
</html>
