<!doctype html>
<html lang="en">
<head>
  <meta charset="utf-8">
  <meta name="viewport" content="width=device-width, initial-scale=1">
  <title>While the Foreman’s Away</title>
  <meta name="description" content="Run a rainbow painting crew, then leave it to a deputy who thinks she understands you.">
  <link rel="icon" href="/icon.svg">
  %SCRIPTS%
  %STYLES%
</head>
<body></body>
</html>
