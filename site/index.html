<!doctype html>
<html lang="en">
<head>
  <meta charset="utf-8">
  <meta name="viewport" content="width=device-width, initial-scale=1">
  <title>How Much Ash Fell</title>
  <meta name="description" content="Turn ash depths into an eruption’s volume, see every step, and learn how much of the answer lies where nobody measured.">
  %SCRIPTS%
  %STYLES%
</head>
<body></body>
</html>
