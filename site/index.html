<!doctype html>
<html lang="en">
<head>
  <meta charset="utf-8">
  <meta name="viewport" content="width=device-width, initial-scale=1">
  <meta name="description" content="Pour words over a lettered cake, and cover it in as few pours as you can.">
  <meta name="theme-color" content="#24101f">
  <link rel="icon" href="icon.svg">
  <title>Pour a Word of Glaze</title>
  %SCRIPTS%
  %STYLES%
</head>
<body></body>
</html>
