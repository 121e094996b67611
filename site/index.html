<!doctype html>
<html lang="en">
<head>
  <meta charset="utf-8">
  <meta name="viewport" content="width=device-width, initial-scale=1">
  <title>Every Bell at Once</title>
  <meta name="description" content="Modernize a grand guesthouse over forty years, and see where all the saved hours go.">
  <link rel="icon" href="/bell.svg">
  %SCRIPTS%
  %STYLES%
</head>
<body></body>
</html>
