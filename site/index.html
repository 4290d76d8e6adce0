<!doctype html>
<html lang="en">
<head>
  <meta charset="utf-8">
  <meta name="viewport" content="width=device-width, initial-scale=1">
  <title>The Pedal Cinema</title>
  <meta name="description" content="Pedal a village projector, keep each scene at a flattering speed, and read your reviews.">
  %SCRIPTS%
  %STYLES%
</head>
<body></body>
</html>
