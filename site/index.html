<!doctype html>
<html lang="en">
<head>
  <meta charset="utf-8">
  <meta name="viewport" content="width=device-width, initial-scale=1">
  <title>Drain and Refill the Pool</title>
  <meta name="description" content="Find how far to lower a pool's water, and how many times, to dilute its calcium and stabilizer.">
  <link rel="icon" href="icon.svg">
  %SCRIPTS%
  %STYLES%
</head>
<body></body>
</html>
