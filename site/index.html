<!doctype html>
<html lang="en">
<head>
  <meta charset="utf-8">
  <meta name="viewport" content="width=device-width, initial-scale=1">
  <title>Island Cistern Log</title>
  <meta name="description" content="Log cistern depths and rainfall, learn what the roof really collects, and time the next water delivery.">
  <link rel="icon" href="/drop.svg">
  %SCRIPTS%
  %STYLES%
</head>
<body></body>
</html>
