<!doctype html>
<html lang="en">
<head>
  <meta charset="utf-8">
  <meta name="viewport" content="width=device-width, initial-scale=1">
  <title>No Vacancy, Fewer Letters</title>
  <meta name="description" content="Burn out a neon sign one circuit at a time, and be the last with a readable word.">
  %SCRIPTS%
  %STYLES%
</head>
<body></body>
</html>
