<!doctype html>
<html lang="en">
<head>
  <meta charset="utf-8">
  <meta name="viewport" content="width=device-width, initial-scale=1">
  <title>Where the Echo Comes From</title>
  <meta name="description" content="A room acoustics drill: mark where a voice bounces in a domed prayer hall, and judge which reflection arrives late.">
  <link rel="icon" href="/icon.svg">
  %SCRIPTS%
  %STYLES%
</head>
<body></body>
</html>
