<!doctype html>
<html lang="en">
<head>
  <meta charset="utf-8">
  <meta name="viewport" content="width=device-width, initial-scale=1">
  <meta name="description" content="Choose which shoot succeeds each banana stem, and watch your plants creep across a Rwandan hillside.">
  <link rel="icon" href="/icon.svg">
  <title>The Walking Banana Garden</title>
  %SCRIPTS%
  %STYLES%
</head>
<body></body>
</html>
