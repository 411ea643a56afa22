<!doctype html>
<html lang="en">
<head>
  <meta charset="utf-8">
  <meta name="viewport" content="width=device-width, initial-scale=1">
  <title>Finish on the Hour</title>
  <meta name="description" content="A back-timing drill for volunteer radio presenters.">
  %SCRIPTS%
  %STYLES%
</head>
<body></body>
</html>
