<!doctype html>
<html lang="en">
<head>
  <meta charset="utf-8">
  <meta name="viewport" content="width=device-width, initial-scale=1">
  <meta name="description" content="Pinch, drag and cut a throbbing web of slime mold.">
  <meta name="theme-color" content="#090b08">
  <title>The Pulsing Slime</title>
  %SCRIPTS%
  %STYLES%
</head>
<body></body>
</html>
