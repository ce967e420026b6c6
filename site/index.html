<!doctype html>
<html lang="en">
<head>
  <meta charset="utf-8">
  <meta name="viewport" content="width=device-width, initial-scale=1">
  <title>A Well Timed Cough</title>
  <meta name="description" content="Cough over one letter at a time as a whisper circles the dinner table, steering the message toward something else entirely.">
  <link rel="icon" href="icon.svg">
  %SCRIPTS%
  %STYLES%
</head>
<body></body>
</html>
