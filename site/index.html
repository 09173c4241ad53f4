<!doctype html>
<html lang="en">
<head>
  <meta charset="utf-8">
  <meta name="viewport" content="width=device-width, initial-scale=1">
  <meta name="description" content="A coffee-break puzzle. Turn a rooftop aerial by the shouts of a family downstairs, whose reports arrive late.">
  <link rel="icon" href="/icon.svg">
  <title>Better, Worse, Hold It</title>
  %SCRIPTS%
  %STYLES%
</head>
<body></body>
</html>
