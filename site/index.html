<!doctype html>
<html lang="en">
<head>
  <meta charset="utf-8">
  <meta name="viewport" content="width=device-width, initial-scale=1">
  <title>Masonry Repair Sequence</title>
  <meta name="description" content="Turns scattered observations of a viaduct's stonework into building phases and dates.">
  %SCRIPTS%
  %STYLES%
</head>
<body></body>
</html>
