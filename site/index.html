<!doctype html>
<html lang="en">
<head>
  <meta charset="utf-8">
  <meta name="viewport" content="width=device-width, initial-scale=1">
  <meta name="description" content="Slide and twist two branching antlers through each other's gaps until they come free.">
  <meta name="theme-color" content="#0d1022">
  <link rel="icon" href="icon.svg">
  <title>Locked Antlers</title>
  %SCRIPTS%
  %STYLES%
</head>
<body></body>
</html>
