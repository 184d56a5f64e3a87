<!doctype html>
<html lang="en">
<head>
  <meta charset="utf-8">
  <meta name="viewport" content="width=device-width, initial-scale=1">
  <title>Cabin Drill Assessor</title>
  <meta name="description" content="A tap sheet for watching several cabin crew trainees at once, and debriefing each one fairly.">
  <link rel="icon" href="/icon.svg">
  %SCRIPTS%
  %STYLES%
</head>
<body></body>
</html>
