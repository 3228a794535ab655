<!doctype html>
<html lang="en">
<head>
  <meta charset="utf-8">
  <meta name="viewport" content="width=device-width, initial-scale=1">
  <title>Ripples in the Teacher’s Tea</title>
  <meta name="description" content="Sort the muddled sections of a monastery’s long horns by the ripples that they make in a bowl of tea.">
  <link rel="icon" href="/icon.svg">
  %SCRIPTS%
  %STYLES%
</head>
<body></body>
</html>
