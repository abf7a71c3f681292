<!doctype html>
<html lang="en">
<head>
  <meta charset="utf-8">
  <meta name="viewport" content="width=device-width, initial-scale=1">
  <title>A City That Opens</title>
  <meta name="description" content="Design a pop-up card of a city, and print the one sheet that it is cut and folded from.">
  %SCRIPTS%
  %STYLES%
</head>
<body></body>
</html>
