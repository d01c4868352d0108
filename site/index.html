<!doctype html>
<html lang="en">
<head>
  <meta charset="utf-8">
  <meta name="viewport" content="width=device-width, initial-scale=1">
  <title>Roots Beneath the Mosaic</title>
  <meta name="description" content="Trace a buried root by lamplight, from the tilts and glints that it leaves in a mosaic of the sea.">
  <meta name="theme-color" content="#14110f">
  %SCRIPTS%
  %STYLES%
</head>
<body></body>
</html>
