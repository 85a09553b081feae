<!doctype html>
<html lang="en">
<head>
  <meta charset="utf-8">
  <meta name="viewport" content="width=device-width, initial-scale=1">
  <title>The Jumbled Skeleton</title>
  <link rel="icon" href="/skull.svg">
  %SCRIPTS%
  %STYLES%
</head>
<body></body>
</html>
