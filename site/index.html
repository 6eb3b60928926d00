<!doctype html>
<html lang="en">
<head>
  <meta charset="utf-8">
  <meta name="viewport" content="width=device-width, initial-scale=1">
  <meta name="description" content="A puzzle of hoses and aquariums. Reach the marks, and never strand a fish.">
  <link rel="icon" href="/icon.svg">
  <title>Siphons in the Fish Shop</title>
  %SCRIPTS%
  %STYLES%
</head>
<body></body>
</html>
