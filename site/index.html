<!doctype html>
<html lang="en">
<head>
  <meta charset="utf-8">
  <meta name="viewport" content="width=device-width, initial-scale=1">
  <title>Like This but Lighter</title>
  <meta name="description" content="Find a laptop by saying what is wrong with the one in front of you.">
  %SCRIPTS%
  %STYLES%
</head>
<body></body>
</html>
