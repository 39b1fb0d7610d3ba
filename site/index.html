<!doctype html>
<html lang="en">
<head>
  <meta charset="utf-8">
  <meta name="viewport" content="width=device-width, initial-scale=1">
  <title>The Pig’s Day in Court</title>
  <meta name="description" content="A logic puzzle. Shade the trampled garden from the testimony, though one witness in every household has miscounted.">
  <link rel="icon" href="icon.svg">
  %SCRIPTS%
  %STYLES%
</head>
<body></body>
</html>
