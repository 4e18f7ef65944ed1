<!doctype html>
<html lang="en">
<head>
  <meta charset="utf-8">
  <meta name="viewport" content="width=device-width, initial-scale=1">
  <title>Rework Loop Matrix</title>
  <meta name="description" content="Paint who needs whose results, and see the loops, the work order and the assumptions to confirm.">
  %SCRIPTS%
  %STYLES%
</head>
<body></body>
</html>
