<!doctype html>
<html lang="en">
<head>
  <meta charset="utf-8">
  <meta name="viewport" content="width=device-width, initial-scale=1">
  <meta name="description" content="Search a catalog of buttons by the look that you want.">
  <link rel="icon" href="/icon.svg">
  <title>Find the Existing Button</title>
  %SCRIPTS%
  %STYLES%
</head>
<body></body>
</html>
