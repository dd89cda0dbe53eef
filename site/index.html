<!doctype html>
<html lang="en">
<head>
  <meta charset="utf-8">
  <meta name="viewport" content="width=device-width, initial-scale=1">
  <title>Grandmother Is Steering</title>
  <meta name="description" content="Lead a tandem by its back wheel, and the grandson's swerves up front print a wax-print cloth.">
  %SCRIPTS%
  %STYLES%
</head>
<body></body>
</html>
