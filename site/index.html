<!doctype html>
<html lang="en">
<head>
  <meta charset="utf-8">
  <meta name="viewport" content="width=device-width, initial-scale=1">
  <title>Wake Me at Saturn</title>
  <meta name="description" content="Fling a sleeper ship with no engine past moving planets, and reach each stop while its passenger is awake.">
  <meta name="theme-color" content="#111733">
  <link rel="icon" href="/icon.svg">
  %SCRIPTS%
  %STYLES%
</head>
<body></body>
</html>
