<!doctype html>
<html lang="en">
<head>
  <meta charset="utf-8">
  <meta name="viewport" content="width=device-width, initial-scale=1">
  <meta name="description" content="Log your in-game draws, track guarantees and spending, and check your luck against the advertised odds.">
  <link rel="icon" href="/icon.svg">
  <title>Prize Draw Record</title>
  %SCRIPTS%
  %STYLES%
</head>
<body></body>
</html>
