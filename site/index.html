<!doctype html>
<html lang="en">
<head>
  <meta charset="utf-8">
  <meta name="viewport" content="width=device-width, initial-scale=1">
  <title>The Carousel Disc</title>
  <meta name="description" content="Draw animals on a spinning disc, set them racing, and print it to spin in a mirror.">
  %SCRIPTS%
  %STYLES%
</head>
<body></body>
</html>
