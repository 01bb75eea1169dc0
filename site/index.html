<!doctype html>
<html lang="en">
<head>
  <meta charset="utf-8">
  <meta name="viewport" content="width=device-width, initial-scale=1">
  <title>A Summer of Unknown Flowers</title>
  <meta name="description" content="A dice placement game: twenty weeks, six hidden dice, and a shelf of honey to fill.">
  <link rel="icon" href="/icon.svg">
  %SCRIPTS%
  %STYLES%
</head>
<body></body>
</html>
