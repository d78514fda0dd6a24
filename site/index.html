<!doctype html>
<html lang="en">
<head>
  <meta charset="utf-8">
  <meta name="viewport" content="width=device-width, initial-scale=1">
  <title>Sauce for the Critic</title>
  <meta name="description" content="Fling sauce at a plate, and have a fussy critic measure the result.">
  <meta name="theme-color" content="#12211d">
  <link rel="icon" href="/icon.svg" type="image/svg+xml">
  %SCRIPTS%
  %STYLES%
</head>
<body></body>
</html>
