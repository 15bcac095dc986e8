<!doctype html>
<html lang="en">
<head>
  <meta charset="utf-8">
  <meta name="viewport" content="width=device-width, initial-scale=1">
  <title>Looking After Night Listeners</title>
  <meta name="description" content="A helpline staffing simulation. Find an overnight shift that listeners can sustain.">
  %SCRIPTS%
  %STYLES%
</head>
<body></body>
</html>
