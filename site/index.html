<!doctype html>
<html lang="en">
<head>
  <meta charset="utf-8">
  <meta name="viewport" content="width=device-width, initial-scale=1">
  <meta name="description" content="Turn the dials and grow a dollhouse cross section of the mansion where your tale happens.">
  <title>The House Cut Open</title>
  %SCRIPTS%
  %STYLES%
</head>
<body></body>
</html>
