<!doctype html>
<html lang="en-GB" class="light">
<head>
  <meta charset="utf-8">
  <meta name="viewport" content="width=device-width, initial-scale=1">
  <title>The Amalgamated Society</title>
  <meta name="description" content="Merge a town's dwindling clubs two at a time, and live with the consequences.">
  <link rel="icon" href="favicon.svg">
  %SCRIPTS%
  %STYLES%
</head>
<body></body>
</html>
