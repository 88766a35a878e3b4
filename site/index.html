<!doctype html>
<html lang="en">
<head>
  <meta charset="utf-8">
  <meta name="viewport" content="width=device-width, initial-scale=1">
  <title>Green All the Way</title>
  <meta name="description" content="A puzzle of traffic lights. Turn the dials until a ribbon of green runs through town in both directions.">
  <meta name="theme-color" content="#0b1020">
  <link rel="icon" href="/icon.svg">
  %SCRIPTS%
  %STYLES%
</head>
<body></body>
</html>
