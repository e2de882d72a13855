<!doctype html>
<html lang="en">
<head>
  <meta charset="utf-8">
  <meta name="viewport" content="width=device-width, initial-scale=1">
  <title>The Cat Coat Studio</title>
  <meta name="description" content="Switch a cat's coat genes and watch its portrait regrow, or describe a real cat and find the genes that could make it.">
  <link rel="icon" href="/icon.svg">
  %SCRIPTS%
  %STYLES%
</head>
<body></body>
</html>
