<!doctype html>
<html lang="en">
<head>
  <meta charset="utf-8">
  <meta name="viewport" content="width=device-width, initial-scale=1">
  <title>Why the Palletizer Stopped</title>
  <meta name="description" content="Turns a shift’s alarm log into a short queue of stoppages, and ranks their causes.">
  %SCRIPTS%
  %STYLES%
</head>
<body></body>
</html>
